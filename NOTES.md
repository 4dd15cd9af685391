# Notes

## Open questions
None.

## Rules that always hold
1. An answer goes only into a row whose inputs are exactly those that produced it, by the same command.
2. A saved answer is never calculated again for the same command and inputs, even after a crash.
3. Only empty cells of the chosen column change. What the client typed, the other columns and the order of the rows stay as they are.
4. The sheet is never left half written, and a save that the client makes during a run is never lost.
5. What a failed or interrupted command printed is never taken for an answer.
6. Every row that was filled, is outdated or failed is reported.
7. An answer is never cut short or altered: it's saved whole, or its row fails.
8. However much a command prints, the run's memory doesn't grow with it, and the other rows get filled.
9. A run that finds a version set aside never exits with 0.

README.md gives the limits of rule 4 under Files, and those of rule 6 under Limits.

## Other rules
- The sheet has to be valid CSV in UTF-8, with or without a byte-order mark. Anything else is refused, not guessed at or repaired.
- Each named column has to be in the header exactly once, spelled exactly. The column to fill isn't created, and can't be an input.
- Inputs match by their text alone: `1.0` isn't `1`, and spaces and case count. Quoting, the order of the columns and their headings don't.
- A cell with only a space in it counts as typed.
- A row whose inputs are all empty is skipped without a report.
- A row with fewer cells than the header ends in empty cells. One with more isn't filled, and is reported as failed whatever its cell holds.
- An answer is the command's output without its final line endings. It's written as it is, even if a spreadsheet would take it for a formula.
- A row fails if the command can't start, times out, is killed, exits with a code other than 0, prints nothing, prints too much or prints something that isn't UTF-8. Rows with the same inputs share one try in each run. A command that passes the limit on output only as it's being stopped for a timeout is reported as timed out.
- The command gets no standard input and no terminal, and has no time limit without `--timeout`. If it's stopped, so is all that it started. What it leaves running when it exits by itself is waited for if it has the command's standard output, while standard error is closed after a moment.
- A failed row shows the last line of the command's standard error, up to 1,000 bytes.
- A command that was cut off before its answer was saved is run again.
- A cell is outdated if it isn't the answer for its row, but is some answer of this command, or of another command for this column. `12.5` counts as the answer `12.50`, since spreadsheets drop zeros. An answer that's reformatted in any other way counts as typed.
- A filled row is reported by its number when it was written, and other rows by their numbers at the end of the run. If the client saves over an answer during a run, that row is filled, reported and counted again.
- A sheet that's open for writing, changing or briefly missing is waited for, for 10 seconds, though it has to exist when the run starts. If it can't be updated in the middle of a run, the run carries on and tries later. At the start or the end, that's an error, and the answers stay saved.
- A run looks for versions that were set aside once, as it starts. Removing one during the run doesn't change its exit code.
- If the disk can't tell whether a version was set aside, the run stops for the conflict anyway. The file that it names may then only appear in the next run.
- A damaged line in the saved answers is reported and ignored, so that answer is calculated again if a row needs it.
- A symbolic link to the sheet is followed, and the answers are kept beside the file that it leads to. If the sheet's name comes to lead elsewhere during a run, that run can't update it. Other hard links keep the old contents. A read-only sheet isn't replaced, except by root.
