#!/bin/sh
# Fills a real file by running a real command.
set -eu

printf 'name,shout\nann,\n$(touch oops),\nbob,quiet\n' > s.csv
"$PROGRAM" s.csv -c shout -i name -- printf '%s!\n' > report
printf 'name,shout\nann,ann!\n$(touch oops),$(touch oops)!\nbob,quiet\n' | diff - s.csv
grep -qx '2 filled, 0 outdated, 0 failed, 1 typed by hand' report
test ! -e oops
