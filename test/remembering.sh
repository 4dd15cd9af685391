#!/bin/sh
# Follows a sheet through a planted link, a repeated key, a rename and a second column.
. "$(dirname "$0")/helpers.sh"

# Takes what the client does while the command runs, and the exit code.
quote() {
  printf '%s\necho $(($1 * 4))\n' "$1" > quote.sh
  run "$2" s.csv --column Cost --input Kg --key Order -- sh quote.sh
}

mkdir client
printf 'Order,Kg,Cost\nA1,1,\n' > client/s.csv
printf 'Order,Kg,Cost\nZ1,1,40\nZ2,2,90' > other.csv
cksum client/s.csv other.csv > untouched

save Order,Kg,Cost A1,2, B2,1, C3,2,8
quote 'mkdir -p -m 700 client/s.csv.fill; ln -sf ../../other.csv client/s.csv.fill/answers' 0 << END
row 2: filled: "8"
row 3: filled: "4"
2 filled, 0 outdated, 0 failed, 1 typed by hand
END
holds Order,Kg,Cost A1,2,8 B2,1,4 C3,2,8

# The saved answers are a symbolic link, and then a hard one.
for _ in symbolic hard; do
  run 2 client/s.csv --column Cost --input Kg -- expr 4 '*' < /dev/null
  grep -q s.csv.fill/answers errors
  rm client/s.csv.fill/answers
  ln other.csv client/s.csv.fill/answers
done

# The client has typed A1's answer, and repeats its key during the run.
save Order,Kg,Cost A1,1,4 B2,1,4 C3,2,8 D4,5,
quote 'echo A1,, >> s.csv' 0 << END
row 5: filled: "20"
1 filled, 0 outdated, 0 failed, 1 typed by hand
END
grep -q A1 errors
holds Order,Kg,Cost A1,1,4 B2,1,4 C3,2,8 D4,5,20 A1,,

save Order,Kg,Cost A1,1,4 B2,1,4 C3,2,8 D4,5,20 E5,6,
quote "sed -i 's/^A1,1,/A1,5,/; s/^B2,1,/B2,5,/' s.csv" 1 << END
row 3: refreshed: "4" is now "20"
row 6: filled: "24"
row 2: outdated: "4" is an answer for other inputs or another command
1 filled, 1 refreshed, 1 outdated, 0 failed, 1 typed by hand
END
holds Order,Kg,Cost A1,5,4 B2,5,20 C3,2,8 D4,5,20 E5,6,24

# Cost is renamed.
save Order,Kg,Shipping B2,5,20 C3,3,8 D4,5,20 F6,5,
run 0 s.csv --column Shipping --input Kg --key Order -- expr 5 '*' << END
row 2: refreshed: "20" is now "25"
row 4: refreshed: "20" is now "25"
row 5: filled: "25"
1 filled, 2 refreshed, 0 outdated, 0 failed, 1 typed by hand
END
grep -q 'Cost.*Shipping' errors
holds Order,Kg,Shipping B2,5,25 C3,3,8 D4,5,25 F6,5,25

# The 25 was calculated for Shipping, and the 24 by a command that was never used for Back.
save Order,Kg,Shipping,BackKg,Back B2,5,25,5, C3,3,8,2, D4,5,25,1,24
run 0 s.csv --column Back --input BackKg -- expr 5 '*' << END
row 2: filled: "25"
row 3: filled: "10"
2 filled, 0 outdated, 0 failed, 1 typed by hand
END
run 1 s.csv --column Back --input BackKg -- expr 6 '*' << END
row 2: outdated: "25" is an answer for other inputs or another command
row 3: outdated: "10" is an answer for other inputs or another command
0 filled, 2 outdated, 0 failed, 1 typed by hand
END
holds Order,Kg,Shipping,BackKg,Back B2,5,25,5,25 C3,3,8,2,10 D4,5,25,1,24

save Order,Line,Kg,Cost A1,1,1,
run 2 s.csv --column Cost --input Kg --key Order --key Line -- expr 4 '*' < /dev/null
grep -q -e --key errors
holds Order,Line,Kg,Cost A1,1,1,

cksum client/s.csv other.csv | diff untouched -
