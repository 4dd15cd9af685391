# Notes

## Open questions
None.

## Rules that always hold
1. An answer goes only into a row whose inputs are exactly those that produced it, by the same command.
2. A saved answer is never calculated again for the same command and inputs, even after a crash.
3. Only cells of the chosen column change, in rows that `--only` chooses, and one that isn't empty only while it's ours. That holds even if the client changes the row during the run. The order of the rows stays as it is.
4. Neither a repeated key nor a fill without `--key` makes a client's cell ours.
5. The sheet is never left half written, and a save that the client makes during a run is never lost.
6. An answer is saved whole and unaltered, or its row fails. What a failed or interrupted command printed is never taken for one.
7. However much a command prints, the run's memory doesn't grow with it, and the other rows get filled.
8. Every row that was filled or refreshed, is outdated or failed is reported.
9. A run that finds a version set aside never exits with 0.
10. After a crash at any point, a stale answer of ours is refreshed or reported, and never counted as typed. A crash in the first run after a rename loses nothing that's remembered.
11. Whatever is planted in `SHEET.fill`, a run changes nothing outside it but the sheet and its versions set aside.

README.md's Limits qualify rules 5, 8 and 10. The other limits are below: those of rules 3, 4 and 10 under Keys and Renaming the column, of rule 5 under Saves during a run, and of rule 8 under The report.

## Other rules

### The sheet and the options
- The sheet has to be valid CSV in UTF-8, with or without a byte-order mark. Anything else is refused, not guessed at or repaired.
- Each named column has to be in the header exactly once, spelled exactly. The column to fill isn't created, and can't be an input, the key or a heading in `--only`. Those three may share a column. Giving `--column`, `--key` or `--timeout` twice is an error.
- Inputs, keys and the values of `--only` match by their exact text: `1.0` isn't `1`, and spaces and case count. Quoting doesn't, and nor do the order and the headings of the input columns. A lone space is a key, and in the column to fill it counts as typed.
- In the column to fill, `12.5` counts as `12.50`, since spreadsheets drop zeros. It's the same answer, and isn't a change. An answer that's reformatted in any other way counts as typed.
- A row with fewer cells than the header ends in empty cells. One with more is reported as failed whatever it holds, so it's neither filled nor skipped. It has no key, so it doesn't make another row's repeated, and what's remembered of its own is kept.
- A row whose inputs and cell to fill are all empty is left without a report, and isn't counted as skipped.

### The command
- An answer is written as it is, even if a spreadsheet would take it for a formula.
- A row fails if the command can't start, times out, is killed, exits with a code other than 0, prints nothing or prints something that isn't UTF-8. It shows the last line of the command's standard error, up to 1,000 bytes. Rows with the same inputs share one try in each run.
- A command that prints more than 32,000 bytes on standard output, line endings included, is stopped at once, and its row fails whatever the exit code. None of that output is kept. If it only passes the limit as it's being stopped for a timeout, it's reported as timed out. A longer answer that an earlier version saved is still used.
- The command gets no terminal, and has no time limit without `--timeout`. If it's stopped, so is all that it started.
- What it leaves running when it exits by itself isn't stopped, even if its row then fails, so it can start a server for later rows. That's waited for if it has the command's standard output, while standard error is closed after a moment.
- An answer is calculated again if its command was cut off before it was saved, or if a row needs it and its saved line is damaged. Such a line is reported and ignored.

### Outdated and typed cells
- Unless a key settles whose it is, a cell is outdated if it isn't the answer for its row, but is some answer of this command, or of another that was used for this column, whichever column it was calculated for. A command has been used for a column once a run has read its rows with that command, even if it filled none, unless it had neither `--key` nor any saved answer.
- A cell that's seen to be typed is remembered by its value and its row's inputs, until a run finds that no row has them. Until then, an old answer in a row with the same inputs and value counts as typed. If it comes back later, as after an undo or a run with other `--input` columns, and equals some answer, every run reports it as outdated. Only a key can confirm it.

### The report
- A filled or refreshed row is reported by its number when it was written, and other rows by their numbers at the end of the run. If the client saves over an answer during a run, that row is filled, reported and counted again.
- A run reports only its own fills, and one that fails reports no other rows. Fills can be in the sheet and in no report if their run was killed, or if an update failed after its swap and the sheet then couldn't be read or had changed again.
- If the report can't be written, an exit code of 0 becomes 101.

### Choosing rows
- The first `=` ends the heading. The value may be empty, so `--only Shipped=` chooses the orders that haven't shipped. Two values for one heading choose no row, and that isn't an error.
- The choice isn't part of the command, so answers saved with it are used without it, and the other way round.
- Rows are chosen afresh at each update that succeeds. Until then, the command may still be run for a row that has stopped being chosen.
- A skipped row is never counted as typed, failed or waiting, even if it shares its inputs with a row that is, and skipping doesn't itself make the exit code 1. But it can be outdated, and is then reported and counted as both. It's still watched: what's typed in it and whose its cell is are remembered, and its key counts toward a repeat.

### Keys
- Whose a cell is gets remembered for each key and column to fill, even while the row is deleted. What's remembered about a fill takes effect only if the sheet is replaced, even after a crash.
- Until a stale cell of ours has its new answer, the old one stays and is outdated. The row also counts as failed or waiting, unless it's skipped or its inputs are all empty. A cell of the client's counts as typed, and is never outdated.
- Under a new key, or if it has changed back to an answer that was once ours in that row, a cell is judged as without a key. A typed cell becomes the client's. One that holds its row's answer becomes ours, unless it's remembered as typed. Any other is neither's, and each run judges it as without a key. It's left alone until it changes, even if its inputs are put back, so empty an answer that was already stale.
- Rows with an empty or repeated key are handled as without one. Standard error names the key of the highest row that shares one, once, and again only if that changes during the run. It doesn't affect the exit code.
- A repeated key is new once it's unique again. Every key is new again once a fill without `--key` reaches that column of the sheet, a run that names another key column gets as far as reading the rows, or the saved keys are found damaged, which is reported.
- A cell that was the client's at a repeat, or at a fill without `--key`, may then be reported as outdated, but it stays while it keeps its value under that key. It keeps it while some row with the key has it, or no row has the key, and a run without `--key` only looks at that when it fills. Naming another key column starts afresh.
- A cell that changed just before that repeat or fill was the client's then, though no keyed run had seen it. If no row of a repeated key has the value that was last seen, each of them may be that cell, so none becomes ours.

A key can't tell these things:
- Runs only compare cells. If the client types our price over itself, or changes it and changes it back between two runs, it's still ours. The same goes for saving the very price that a run has just written, or was writing when a conflict stopped it. An old copy of the sheet looks like a deliberate return to an old price.
- A typed price that's exactly its row's answer can become ours under a new key. That includes one that's typed while its key is repeated, or in a second row that was given the key. It also includes one that only its key showed to be the client's, if that key changes or another key column is named, since it isn't remembered by its value and inputs.
- An answer that lands under another known key counts as typed, as when just one column is sorted, two rows trade keys or a deleted order's number is reused. So does one that was filled while its row's key was blank, if that key was known before, unless it had been ours in that row.

### Renaming the column
- A column is remembered once a command has been used for it, or while keys or typed cells are saved for it. A run looks for a rename once, when it first reads the rows.
- If nothing is remembered of the column to fill, and exactly one remembered column's heading is gone from the header, it's that column renamed. All that's remembered moves to the new heading, with or without a key, and standard error names both, or says that an earlier version didn't save the old one. If several are gone, it's a new column, and standard error names them.
- So a new column is taken for a rename if it's the first to be filled after another was deleted or renamed. A price that was typed in it is then refreshed if the old column had the same price of ours under that key. Fill a renamed column before any new one.
- A deleted column stays remembered, so it counts as gone at every later rename, just as when two are renamed at once. To have a rename followed then, put the other headings back for its first run. Empty columns will do.
- A rename is missed if the old heading is still in the header, or if something is remembered under the new one, as when two columns trade headings or a run has already taken it for new. Old prices can then count as typed, and a typed price that equals its row's answer can become ours.
- Only the column to fill is followed. Renaming the key column makes every key new.

### Saves during a run
- The sheet is read afresh and updated when a run starts, between rows about every 30 seconds, and when it ends. The new file trades places with the old one in one step.
- A sheet that's open for writing, changing or briefly missing is waited for, for 10 seconds, though it has to exist when the run starts. Linux only tells whether it's open for writing if it's on a local disk, and you own it or are root. If it can't be updated in the middle of a run, the run carries on and tries later. At the start or the end, that's an error, and the answers stay saved.
- If the client saved in the instant of the swap, their version is put back and filled, even after a crash. Until then, whoever opens the sheet sees the version from before that save. That lasts a moment, or until the next run if this one is killed just then.
- Later runs fill the sheet as usual while a version is set aside, and mention it. They look once, as they start, so removing it during a run doesn't change the exit code. In a folder that can't be listed, they only find versions up to the first number that's missing, so remove the highest first.
- If the disk can't tell whether a version was set aside, the run stops for the conflict anyway. The file that it names may then only appear in the next run.
- A disk that can't swap isn't refused, and gets a comparison and then a rename. A power cut may leave that half done. If the client then saves before the next run, the answers that were being written count as typed.

### Links and permissions
- A symbolic link to the sheet, or to a folder above it, is followed, and the answers are kept beside the file that it leads to. If the sheet's name comes to lead elsewhere during a run, that run can't update it. Other hard links keep the old contents.
- If `SHEET.fill`, its saved answers or any column's saved keys is a symbolic link, the run names it, changes nothing and exits with 2, even without `--key`. A link that's planted during a run stops that run when it gets there, and so does moving `SHEET.fill`.
- Saved answers with a second hard link, as after a backup by `cp -al`, are refused in the same way. Replace them with a copy to carry on. Saved keys may have one, since they're never changed in place.
- A symbolic link is never put back in the sheet's place, since it may have been planted in `SHEET.fill`. One that the client made in the instant of the swap is set aside, as in a conflict.
- The new file keeps the old one's permissions. A read-only sheet isn't replaced, except by root. Another user's sheet isn't refused, but unless root fills it, the new file belongs to whoever did, and its old owner keeps only the access that the group, others or an ACL give them.
