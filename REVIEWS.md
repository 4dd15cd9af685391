# Reviews

Bugs 1 to 3 and points 1 and 14 below have since been fixed. The owner has settled the rest as they stand.

## 2027-01-08, at 07e5bfb

Two bugs were found, both about what's remembered of a column. Neither is in `--only`.

### Bug 1. Renaming the filled column hides old prices, and can cost a typed one

    printf 'Order,Kg,Cost\nA1,1,\nB2,2,\n' > s.csv
    sheetfill s.csv -c Cost -i Kg --key Order -- expr 4 '*'       # fills 4 and 8
    sed -i 1s/Cost/Shipping/ s.csv
    sheetfill s.csv -c Shipping -i Kg --key Order -- expr 5 '*'

- **Right:** both cells hold another command's answers, which a run put in this very column. They should be refreshed, or at least reported as outdated with exit code 1 (SPEC.md, and rule 6 in NOTES.md). Clients rearrange their sheets, and no document says that a new heading loses anything.
- **Seen:** `0 filled, 0 outdated, 0 failed, 2 typed by hand`, and exit code 0. It lasts: with A1 then changed to 7 kg, either command leaves its 4 there and says the same. Without `--key`, the new command also calls both typed, even after a run of the old one under the new heading.

The same rename lets a typed price be overwritten:

    printf 'Order,Kg,Cost\nA1,2,\nB2,2,8\n' > t.csv
    sheetfill t.csv -c Cost -i Kg --key Order -- expr 4 '*'       # 1 filled, 1 typed by hand
    sed -i 1s/Cost/Shipping/ t.csv
    sheetfill t.csv -c Shipping -i Kg --key Order -- expr 4 '*'
    sed -i s/B2,2/B2,3/ t.csv
    sheetfill t.csv -c Shipping -i Kg --key Order -- expr 4 '*'

- **Right:** B2 keeps its 8, as it does without the rename. It was seen to be typed, every run had the same key, and a rename isn't among the things that README.md says make keys new.
- **Seen:** `row 3: refreshed: "8" is now "12"`, and exit code 0, with no warning in any run.

### Bug 2. An answer that two columns share is taken for typed once the command changes

    printf 'Order,OutKg,BackKg,Out,Back\nA1,1,2,,\nB2,3,1,,\n' > u.csv
    sheetfill u.csv -c Out -i OutKg -- expr 4 '*'      # fills 4 and 12
    sheetfill u.csv -c Back -i BackKg -- expr 4 '*'    # fills 8, and 4 from the saved answers
    sheetfill u.csv -c Back -i BackKg -- expr 5 '*'

- **Right:** `0 filled, 2 outdated, 0 failed`. Nobody typed anything, and NOTES.md calls a cell outdated if it's an answer "of another command for this column".
- **Seen:** only row 2 is reported, with `0 filled, 1 outdated, 0 failed, 1 typed by hand`. Empty that cell, and the next run exits with 0 while B2 still has the old 4. If the first column already had all of the second's inputs, no row is reported at all.

### For the owner to decide

README.md or NOTES.md allows or names each of these. Each was tried, and could hurt a user.

1. **A typed price can be overwritten once its key has been new again.** B2 was known to be the client's, and equalled its row's answer. After one fill without `--key`, or one run in which B2 was repeated, it became ours, and the next change of weight replaced it. Should a cell that's known to be the client's stay so?
2. **A wrong price can pass as typed, with exit code 0.** That happened in each of these cases:
   - The spreadsheet saved our `1200` as `1,200`, and the weight changed.
   - The client sorted the rows and numbered their keys afresh, and then the command changed.
   - Without a key, a row with our 4 was given the weight of a row in which 4 had been typed.
   - The saved answers were cut short in their last line, and that row's weight changed. Unlike other damaged lines, that one isn't reported.
3. **An edited script keeps its old answers,** even for rows that are added later.
4. **A row that lacks a comma is filled from the wrong cell.** Under `Order,Zip,Kg,Note,Cost`, the row `A1,2,5` is priced at 5 kg, whether or not it was the Zip that was left out.
5. **With a key, a new answer of `1.1` doesn't replace our `1.10`.** That's right for prices, but not for codes or versions.
6. **A skipped row's old price makes every run exit with 1** after a change of command. This is the open question in NOTES.md.
7. **The command still runs for a row that has just stopped being chosen,** until the sheet is next read. Nothing was written there, but the call is paid for.
8. **Suspending a run past `--timeout` fails a row whose command finished in time.** Its answer is dropped. The documents don't mention this one.

### What else was tried, and held

- 4,000 drawn sheets against a separate model, with `--only`, keys, quotes, mixed line endings, byte-order marks, blank lines, and short and long rows. Sheets with bare CR endings, a stray quote or an unclosed one are refused, and say why.
- Odd inputs, answers, file names and `--only` values, links to the sheet and to its folder, a link that changes in mid-run, a pipe for a sheet, and a run started by its own command.
- About 500 runs against a client who appends or saves by rename every few milliseconds. No save was lost.
- About 3,900 runs with `--key` and `--only` between edits and sorts, three in four of them sent SIGKILL at a random moment. No cell was wrong.
- Timeouts, SIGTERM, nohup, helpers that outlive the command, and a sheet that's broken and then rearranged during a long run.
- A million rows that are typed, failed, skipped or have repeated keys, and 16,000 columns. Each took a few seconds, apart from the command.

Not tried: other users' files, a disk that can't swap, a real power cut and a real conflict.

## 2027-01-08, at b702270

This review looked where the one above didn't: at other users' files, what's already in `SHEET.fill`, disks that fail or can't swap, and a real conflict. It found two more bugs. The code hasn't changed, so the two above are still open.

### Bug 3. A link in a client's folder makes a run damage files that aren't theirs

    mkdir -m700 other
    printf 'Order,Kg,Cost\nZ1,1,40\nZ2,2,90' > other/t.csv       # no final line ending
    mkdir client && mkdir -m700 client/s.csv.fill
    printf 'Order,Kg,Cost\nA1,1,\n' > client/s.csv
    ln -s ../../other/t.csv client/s.csv.fill/answers
    sheetfill client/s.csv -c Cost -i Kg -- expr 4 '*'

- **Right:** `other/t.csv` stays as it is. The user never named it, and README.md calls `SHEET.fill` private. Anyone who can save the sheet by rename can plant that link, and so can an archive that a client sends.
- **Seen:** the row `Z2,2,90` is cut off `other/t.csv`, a line of JSON is added in its place, and the exit code is 0. Standard error only says that two lines of the answers are damaged and "ignored".
  - A file of one line with no line ending is wiped without any message.
  - A link to a missing file creates it, with the text that the client typed in their cells.
  - The same row is lost when `client` and all in it belong to another user and root fills the sheet, which README.md allows. That only adds a warning that the folder should be private.

A link in place of the folder itself costs another client a typed price:

    mkdir a b
    printf 'Order,Kg,Cost\n2,2,\n' > a/s.csv
    printf 'Order,Kg,Cost\n2,5,8\n' > b/s.csv
    ln -s ../b/s.csv.fill a/s.csv.fill
    chown -hR 1234 a                                             # the link is another user's
    for d in b a b; do sheetfill $d/s.csv -c Cost -i Kg --key Order -- expr 4 '*'; done

- **Right:** b keeps its 8. Nobody touched b's sheet, and the first run counted that cell as typed by hand (SPEC.md, and rule 3 in NOTES.md).
- **Seen:** the last run says `row 2: refreshed: "8" is now "20"`. All three exit with 0, and none warns.

### Bug 4. After a conflict, a sheet with a very long name can't be filled again

This is rare, and nothing is lost. Name a sheet `注文` 40 times and then `.csv`, which is 244 bytes, and fill it with `--key Order`. That works. Change a weight and run it again, with the swap held open by `strace -f -e inject=renameat2:delay_enter=1s:delay_exit=1s:when=2`. Save the sheet by rename once just before the swap, and once just after.

- **Right:** one version is kept where the user can find it, the run says to compare the two, and later runs fill the sheet as usual (README.md, Files). That's what happens with `s.csv`.
- **Seen:** that run and the next exit with 2, saying `"….csv.fill/spare-…": the path or the operation is invalid`. Neither mentions a conflict, or that the file it names holds the client's first save.

### For the owner to decide

Each was tried. The numbers carry on from the list above.

9. **On a disk that can't swap, a save can be lost with exit code 0.** README.md says so. With the rename delayed, a row that the client added just then was gone. Should a run on such a disk warn?
10. **With a key, an old copy can turn an outdated price into a typed one.** Fill without `--key` and change a weight. A keyed run reports the cell, so empty it as README.md says, and let it be filled. If the client then saves the copy that they still had open, the old price is back, counts as typed, and the exit code is 0. Rule 3 under Keys doesn't catch it, since that price was never "ours".
11. **Replacing a link with a file loses all that's saved.** `sed -i` on a link to the sheet does that. The next run by that name started afresh, called a stale price typed, and exited with 0.
12. **A client's sheet may itself be a link to another client's.** It's followed and filled, even if the link is another user's and root runs it.
13. **A new sheet under an old name inherits its keys.** Where a reused order number had a typed price that equalled our old one, that price was refreshed.
14. **A second `--column` or `--key` silently replaces the first.** `-c Cost -c Tax` fills only Tax. `--key Order --key Line` looks like a key of two columns, but uses only Line, so a typed price in a different order was refreshed. The documents don't mention this one.
15. **A sheet that's cut short, or has a second table below the first, is filled as it stands.** `A1,,12` cut to `A1,,1` was priced at 1 kg, and was reported as outdated once the rest arrived. Under a second header with its columns in another order, an answer went into the empty Kg cell, with exit code 0.

### What else was tried, and held

- 1,911 keyed runs of the built program, each with a kill, an I/O error or a full disk injected at one system call, and then an edit and another run. They covered a normal disk, one that can't swap, and one that can't link either, with the last two imitated by `strace`. No sheet was torn, no cell was wrong, and no answer was calculated twice.
- A real conflict, a size limit that's reached while saving an answer, and the sheet's folder replaced in mid-run.
- Another user's sheet filled by root keeps its owner, group, access and attributes.
- Closed standard streams, an ignored SIGCHLD, the report appended to the sheet, paths with `/./` and `..`, and command words that aren't UTF-8.
- Commands that trap SIGTERM, start a new session or process group, leave a server running, or answer through a helper. A timeout, SIGTERM or SIGKILL left nothing of a stopped command running.
- A million rows with line breaks in cells and 22-digit typed values, a million failed starts, and an 80 MB cell. The slowest took 12 seconds.

Not tried: a run by anyone but root, real NFS and a real power cut.
