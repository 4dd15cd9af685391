#!/bin/sh
# Follows an order sheet by its key through a series of edits and runs, with real commands.
set -eu

# This fails for the weight x, and if it's ever asked about a weight twice.
price='[ "$0" != x ] || { echo no route >&2; exit 3; }; mkdir "asked-$0" && echo $(($0 * 4)).50'

sheet() { printf '%s\n' Order,Kg,Cost "$@"; }

# Takes the exit code, the command and any options. The report is expected on standard input.
fill() {
  expected=$1 script=$2 code=0
  shift 2
  "$PROGRAM" s.csv --column Cost --input Kg "$@" -- sh -c "$script" > report 2> errors || code=$?
  diff - report
  test "$code" = "$expected"
}

# Answers are saved before there's a key.
sheet A1,1, B2,2, > s.csv
fill 0 "$price" << END
row 2: filled: "4.50"
row 3: filled: "8.50"
2 filled, 0 outdated, 0 failed
END
sheet A1,1,4.50 B2,2,8.50 | diff - s.csv

# Every key is new.
sheet A1,1,4.5 B2,5,8.50 C3,3, D4,4, E5,x, F6,2, G7,6,free > s.csv
fill 1 "$price" --key Order << END
row 7: filled: "8.50"
row 4: filled: "12.50"
row 5: filled: "16.50"
row 3: outdated: "8.50" is an answer for other inputs or another command
row 6: failed: the command exited with 3: no route
3 filled, 1 outdated, 1 failed, 1 typed by hand
END
sheet A1,1,4.5 B2,5,8.50 C3,3,12.50 D4,4,16.50 E5,x, F6,2,8.50 G7,6,free | diff - s.csv

# Ours are refreshed, and the client's are typed even where they equal an answer.
sheet F6,2,12.50 A1,3,4.5 H8,1, C3,7,12.50 E5,x,4.50 D4,x,16.50 B2,5,8.50 G7,6,free > s.csv
fill 1 "$price" --key Order << END
row 3: refreshed: "4.5" is now "12.50"
row 4: filled: "4.50"
row 5: refreshed: "12.50" is now "28.50"
row 7: outdated: "16.50" is an answer for other inputs or another command
row 7: failed: the command exited with 3: no route
row 8: outdated: "8.50" is an answer for other inputs or another command
1 filled, 2 refreshed, 2 outdated, 1 failed, 3 typed by hand
END
sheet F6,2,12.50 A1,3,12.50 H8,1,4.50 C3,7,28.50 E5,x,4.50 D4,x,16.50 B2,5,8.50 G7,6,free | diff - s.csv

# A1 has changed back, and C3 has lost its input.
sheet F6,3,12.50 A1,3,4.50 D4,1,16.50 C3,,28.50 E5,2, B2,5, > s.csv
fill 1 "$price" --key Order << END
row 4: refreshed: "16.50" is now "4.50"
row 6: filled: "8.50"
row 7: filled: "20.50"
row 3: outdated: "4.50" is an answer for other inputs or another command
row 5: outdated: "28.50" is an answer for other inputs or another command
2 filled, 1 refreshed, 2 outdated, 0 failed, 1 typed by hand
END
sheet F6,3,12.50 A1,3,4.50 D4,1,4.50 C3,,28.50 E5,2,8.50 B2,5,20.50 | diff - s.csv

# H8 is back, D4 is repeated and J9 is new.
sheet F6,4,12.50 H8,2,4.50 D4,2,4.50 D4,2, ,4, J9,4,8.50 E5,1,8.50 > s.csv
fill 1 "$price" --key Order << END
row 3: refreshed: "4.50" is now "8.50"
row 5: filled: "8.50"
row 6: filled: "16.50"
row 8: refreshed: "8.50" is now "4.50"
row 4: outdated: "4.50" is an answer for other inputs or another command
row 7: outdated: "8.50" is an answer for other inputs or another command
2 filled, 2 refreshed, 2 outdated, 0 failed, 1 typed by hand
END
grep -q D4 errors
sheet F6,4,12.50 H8,2,8.50 D4,2,4.50 D4,2,8.50 ,4,16.50 J9,4,8.50 E5,1,4.50 | diff - s.csv

# Another command gives the same price for E5.
sheet B2,5,20.50 E5,1,4.50 F6,4,12.50 > s.csv
fill 0 'echo 4.5' --key Order << END
row 2: refreshed: "20.50" is now "4.5"
0 filled, 1 refreshed, 0 outdated, 0 failed, 1 typed by hand
END
sheet B2,5,4.5 E5,1,4.50 F6,4,12.50 | diff - s.csv

# The client types in B2 while its new answer is being calculated.
sheet B2,5,4.5 E5,1,4.50 > s.csv
fill 0 '[ "$0" != 5 ] || sed -i "s/^B2,5,4.5$/B2,5,12.50/" s.csv; echo 7' --key Order << END
row 3: refreshed: "4.50" is now "7"
0 filled, 1 refreshed, 0 outdated, 0 failed, 1 typed by hand
END
sheet B2,5,12.50 E5,1,7 | diff - s.csv

# The column to fill can't be the key.
sheet A1,1, > s.csv
fill 2 'echo 7' --key Cost < /dev/null
sheet A1,1, | diff - s.csv
