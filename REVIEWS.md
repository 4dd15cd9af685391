# Reviews

## 2027-01-08, at 07e5bfb

Two bugs were found, both about what's remembered of a column. Neither is in `--only`.

### Bug 1. Renaming the filled column hides old prices, and can cost a typed one

    printf 'Order,Kg,Cost\nA1,1,\nB2,2,\n' > s.csv
    sheetfill s.csv -c Cost -i Kg --key Order -- expr 4 '*'       # fills 4 and 8
    sed -i 1s/Cost/Shipping/ s.csv
    sheetfill s.csv -c Shipping -i Kg --key Order -- expr 5 '*'

- **Right:** both cells hold another command's answers, which a run put in this very column. They should be refreshed, or at least reported as outdated with exit code 1 (SPEC.md, and rule 6 in NOTES.md). Clients rearrange their sheets, and no document says that a new heading loses anything.
- **Seen:** `0 filled, 0 outdated, 0 failed, 2 typed by hand`, and exit code 0. It lasts: with A1 then changed to 7 kg, either command leaves its 4 there and says the same. Without `--key`, the new command also calls both typed, even after a run of the old one under the new heading.

The same rename lets a typed price be overwritten:

    printf 'Order,Kg,Cost\nA1,2,\nB2,2,8\n' > t.csv
    sheetfill t.csv -c Cost -i Kg --key Order -- expr 4 '*'       # 1 filled, 1 typed by hand
    sed -i 1s/Cost/Shipping/ t.csv
    sheetfill t.csv -c Shipping -i Kg --key Order -- expr 4 '*'
    sed -i s/B2,2/B2,3/ t.csv
    sheetfill t.csv -c Shipping -i Kg --key Order -- expr 4 '*'

- **Right:** B2 keeps its 8, as it does without the rename. It was seen to be typed, every run had the same key, and a rename isn't among the things that README.md says make keys new.
- **Seen:** `row 3: refreshed: "8" is now "12"`, and exit code 0, with no warning in any run.

### Bug 2. An answer that two columns share is taken for typed once the command changes

    printf 'Order,OutKg,BackKg,Out,Back\nA1,1,2,,\nB2,3,1,,\n' > u.csv
    sheetfill u.csv -c Out -i OutKg -- expr 4 '*'      # fills 4 and 12
    sheetfill u.csv -c Back -i BackKg -- expr 4 '*'    # fills 8, and 4 from the saved answers
    sheetfill u.csv -c Back -i BackKg -- expr 5 '*'

- **Right:** `0 filled, 2 outdated, 0 failed`. Nobody typed anything, and NOTES.md calls a cell outdated if it's an answer "of another command for this column".
- **Seen:** only row 2 is reported, with `0 filled, 1 outdated, 0 failed, 1 typed by hand`. Empty that cell, and the next run exits with 0 while B2 still has the old 4. If the first column already had all of the second's inputs, no row is reported at all.

### For the owner to decide

README.md or NOTES.md allows or names each of these. Each was tried, and could hurt a user.

1. **A typed price can be overwritten once its key has been new again.** B2 was known to be the client's, and equalled its row's answer. After one fill without `--key`, or one run in which B2 was repeated, it became ours, and the next change of weight replaced it. Should a cell that's known to be the client's stay so?
2. **A wrong price can pass as typed, with exit code 0.** That happened in each of these cases:
   - The spreadsheet saved our `1200` as `1,200`, and the weight changed.
   - The client sorted the rows and numbered their keys afresh, and then the command changed.
   - Without a key, a row with our 4 was given the weight of a row in which 4 had been typed.
   - The saved answers were cut short in their last line, and that row's weight changed. Unlike other damaged lines, that one isn't reported.
3. **An edited script keeps its old answers,** even for rows that are added later.
4. **A row that lacks a comma is filled from the wrong cell.** Under `Order,Zip,Kg,Note,Cost`, the row `A1,2,5` is priced at 5 kg, whether or not it was the Zip that was left out.
5. **With a key, a new answer of `1.1` doesn't replace our `1.10`.** That's right for prices, but not for codes or versions.
6. **A skipped row's old price makes every run exit with 1** after a change of command. This is the open question in NOTES.md.
7. **The command still runs for a row that has just stopped being chosen,** until the sheet is next read. Nothing was written there, but the call is paid for.
8. **Suspending a run past `--timeout` fails a row whose command finished in time.** Its answer is dropped. The documents don't mention this one.

### What else was tried, and held

- 4,000 drawn sheets against a separate model, with `--only`, keys, quotes, mixed line endings, byte-order marks, blank lines, and short and long rows. Sheets with bare CR endings, a stray quote or an unclosed one are refused, and say why.
- Odd inputs, answers, file names and `--only` values, links to the sheet and to its folder, a link that changes in mid-run, a pipe for a sheet, and a run started by its own command.
- About 500 runs against a client who appends or saves by rename every few milliseconds. No save was lost.
- About 3,900 runs with `--key` and `--only` between edits and sorts, three in four of them sent SIGKILL at a random moment. No cell was wrong.
- Timeouts, SIGTERM, nohup, helpers that outlive the command, and a sheet that's broken and then rearranged during a long run.
- A million rows that are typed, failed, skipped or have repeated keys, and 16,000 columns. Each took a few seconds, apart from the command.

Not tried: other users' files, a disk that can't swap, a real power cut and a real conflict.
