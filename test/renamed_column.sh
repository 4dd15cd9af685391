#!/bin/sh
# What's remembered of a column follows it to a new heading.
. "$(dirname "$0")/helpers.sh"

start Order,Kg,Cost A1,2, B2,5, C3,2,8 D4,5,
fill 0 --key Order -- expr 4 '*' << END
row 2: filled: "8"
row 3: filled: "20"
row 5: filled: "20"
3 filled, 0 outdated, 0 failed, 1 typed by hand
END

# Under the new heading and another command, our prices are refreshed and the client's stays.
save Order,Kg,Shipping B2,5,20 C3,3,8 D4,5,20 F6,5,
run 0 s.csv --column Shipping --input Kg --key Order -- expr 5 '*' << END
row 2: refreshed: "20" is now "25"
row 4: refreshed: "20" is now "25"
row 5: filled: "25"
1 filled, 2 refreshed, 0 outdated, 0 failed, 1 typed by hand
END
grep -q 'Cost.*Shipping' errors
holds Order,Kg,Shipping B2,5,25 C3,3,8 D4,5,25 F6,5,25

# A rename is followed without a key too, so an old price is reported.
start Order,Kg,Cost A1,3,
fill 0 --key Order -- expr 4 '*' << END
row 2: filled: "12"
1 filled, 0 outdated, 0 failed
END
save Order,Kg,Shipping A1,3,12 E5,1,
run 1 s.csv --column Shipping --input Kg -- expr 5 '*' << END
row 3: filled: "5"
row 2: outdated: "12" is an answer for other inputs or another command
1 filled, 1 outdated, 0 failed
END
grep -q Cost errors
holds Order,Kg,Shipping A1,3,12 E5,1,5

# No heading is gone, so Tax is a new column, in which Shipping's 5 is typed.
save Order,Kg,Shipping,Tax A1,3,12, E5,1,5,5
run 0 s.csv --column Tax --input Kg -- expr 2 '*' << END
row 2: filled: "6"
1 filled, 0 outdated, 0 failed, 1 typed by hand
END
holds Order,Kg,Shipping,Tax A1,3,12,6 E5,1,5,5

# Two headings are gone, so Duty is a new column too.
save Order,Kg,Freight,Duty A1,3,12,6 F6,1,,
run 0 s.csv --column Duty --input Kg -- expr 3 '*' << END
row 3: filled: "3"
1 filled, 0 outdated, 0 failed, 1 typed by hand
END
grep -q Shipping errors
holds Order,Kg,Freight,Duty A1,3,12,6 F6,1,,3
