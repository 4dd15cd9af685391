# Notes

## Open questions
None.

## Rules that always hold
1. An answer goes only into a row whose inputs are exactly those that produced it, by the same command.
2. A saved answer is never calculated again for the same command and inputs, even after a crash.
3. Only cells of the chosen column change, and one that isn't empty only while it's ours, even if the client types in it during the run. The other columns and the order of the rows stay as they are.
4. The sheet is never left half written, and a save that the client makes during a run is never lost.
5. What a failed or interrupted command printed is never taken for an answer.
6. Every row that was filled or refreshed, is outdated or failed is reported. An outdated row is reported even if it's skipped.
7. An answer is never cut short or altered: it's saved whole, or its row fails.
8. However much a command prints, the run's memory doesn't grow with it, and the other rows get filled.
9. A run that finds a version set aside never exits with 0.
10. After a crash at any point, a stale answer of ours is refreshed or reported, and never counted as typed.
11. Nothing is written in a row that `--only` doesn't choose, even if the client changes that row during the run.
12. Without `--only`, no row is skipped.
13. Whatever is planted in `SHEET.fill`, a run changes nothing outside it but the sheet and its versions set aside.
14. A crash in the first run after a rename loses nothing that's remembered.
15. Neither a repeated key nor a fill without `--key` makes a client's cell ours.

README.md says which cells are ours under Keys. It gives the limits of rules 3, 10 and 15 there, more of rules 3 and 10 under Renaming the column, those of rule 4 under Files, and those of rule 6 under Limits.

## Other rules
- The sheet has to be valid CSV in UTF-8, with or without a byte-order mark. Anything else is refused, not guessed at or repaired.
- Each named column has to be in the header exactly once, spelled exactly. The column to fill isn't created, and can't be an input, the key or a heading in `--only`.
- Inputs match by their text alone: `1.0` isn't `1`, and spaces and case count. Quoting, the order of the columns and their headings don't.
- A cell with only a space in it counts as typed.
- An empty cell whose row's inputs are all empty is left without a report, and isn't counted as skipped.
- A row with fewer cells than the header ends in empty cells. One with more isn't filled, and is reported as failed whatever its cells hold, so it's never skipped.
- An answer is the command's output without its final line endings. It's written as it is, even if a spreadsheet would take it for a formula.
- A row fails if the command can't start, times out, is killed, exits with a code other than 0, prints nothing, prints too much or prints something that isn't UTF-8. Rows with the same inputs share one try in each run. A command that passes the limit on output only as it's being stopped for a timeout is reported as timed out.
- The command gets no standard input and no terminal, and has no time limit without `--timeout`. If it's stopped, so is all that it started. What it leaves running when it exits by itself is waited for if it has the command's standard output, while standard error is closed after a moment.
- A failed row shows the last line of the command's standard error, up to 1,000 bytes.
- A command that was cut off before its answer was saved is run again.
- Unless a key settles whose it is, a cell is outdated if it isn't the answer for its row, but is some answer of this command, or of another that was used for this column, whichever column it was calculated for. A command has been used for a column once a run has read its rows with that command, even if it filled none, unless it had neither `--key` nor any saved answer. `12.5` counts as the answer `12.50`, since spreadsheets drop zeros. An answer that's reformatted in any other way counts as typed.
- A filled or refreshed row is reported by its number when it was written, and other rows by their numbers at the end of the run. If the client saves over an answer during a run, that row is filled, reported and counted again.
- A sheet that's open for writing, changing or briefly missing is waited for, for 10 seconds, though it has to exist when the run starts. If it can't be updated in the middle of a run, the run carries on and tries later. At the start or the end, that's an error, and the answers stay saved.
- A run looks for versions that were set aside once, as it starts. Removing one during the run doesn't change its exit code.
- If the disk can't tell whether a version was set aside, the run stops for the conflict anyway. The file that it names may then only appear in the next run.
- A damaged line in the saved answers is reported and ignored, so that answer is calculated again if a row needs it.
- Keys match by their exact text, so `1.0` isn't `1`, and a space is a key. In a cell of the column to fill, `12.5` counts as `12.50`, so that isn't a change.
- Under a new key, a cell that holds its row's answer but is remembered as typed is neither ours nor the client's. It's never replaced, and is judged as without a key.
- A cell that was left alone doesn't become ours when its inputs are put back.
- A cell that only its key shows to be the client's isn't also remembered as typed by its value and inputs. So if its key changes, or another key column is named, while it holds its row's answer, it becomes ours.
- A cell that changed just before its key was repeated, or before a fill without `--key`, was the client's then, though no keyed run had seen it. If no row of a repeated key has the value that was last seen, each of them may be that cell, so none becomes ours.
- Such a cell keeps its value while some row with its key has it, or no row has its key. A run without `--key` only looks at that when it fills.
- A row with extra cells has no key. It doesn't make another row's key repeated, and what's remembered of its own key is kept.
- The first repeated key is that of the highest row that shares its key. It's named once, and again only if that changes during the run. It doesn't affect the exit code.
- A run only makes keys new by naming another key column if it gets as far as reading the rows. A run without `--key` only does so if its fill reaches the sheet.
- If what's remembered about a column's keys is damaged, that's reported, and every key is new again.
- `--only` matches a cell by its exact text, as inputs are matched. Two values for one heading choose no row, and that isn't an error.
- Skipped rows are still watched. What's typed in them and whose their cells are is remembered, and their keys count toward a repeat.
- A skipped row is never failed or waiting, even if it shares its inputs with a row that is.
- While the sheet can't be updated, the command is still run for the rows that were chosen at the last update that succeeded.
- A symbolic link to the sheet is followed, and the answers are kept beside the file that it leads to. If the sheet's name comes to lead elsewhere during a run, that run can't update it. Other hard links keep the old contents. A read-only sheet isn't replaced, except by root.
- A link in place of any column's saved keys is refused, even without `--key`. Saved keys may have a second hard link, since they're never changed in place. A link that's planted during a run stops that run when it gets there, and so does moving `SHEET.fill`.
- A symbolic link is never put back in the sheet's place, since it may have been planted in `SHEET.fill`. One that the client made in the instant of the swap is set aside, as in a conflict.
- A column is remembered once a command has been used for it, or while keys or typed cells are saved for it. A run looks for a rename once, when it first reads the rows. If an earlier version saved a column's keys but not its heading, its rename is followed all the same, and standard error says that the heading wasn't saved.
