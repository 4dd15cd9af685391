# Notes

## Open questions
- **Should an outdated answer be replaced?** A row has no id, so an old answer can't be told for sure from a client who typed the same value. Typed cells have to be preserved, so an outdated cell is reported and left alone. Emptying it has the next run fill it.
- **What is "the same command"?** The same words on the command line. A script that has been edited, or that runs from another folder or with other variables, keeps its saved answers. To start afresh, change a word.

## Rules that always hold
1. An answer goes only into a row whose inputs are exactly those that produced it, by the same command.
2. A saved answer is never calculated again for the same command and inputs, even after a crash.
3. Only empty cells of the chosen column change. What the client typed, the other columns and the order of the rows stay as they are.
4. The sheet is never left half written, and a save that the client makes during a run is never lost.
5. What a failed or interrupted command printed is never taken for an answer.
6. Every row that was filled, is outdated or failed is reported.
