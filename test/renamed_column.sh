#!/bin/sh
# What's remembered of a column follows it to a new heading.
. "$(dirname "$0")/helpers.sh"

start Order,Kg,Cost A1,2, B2,5, C3,2,8 D4,5,
fill 0 --key Order -- expr 4 '*' << END
row 2: filled: "8"
row 3: filled: "20"
row 5: filled: "20"
3 filled, 0 outdated, 0 failed, 1 typed by hand
END

# Under the new heading and another command, our prices are refreshed and the client's stays.
save Order,Kg,Shipping B2,5,20 C3,3,8 D4,5,20 F6,5,
run 0 s.csv --column Shipping --input Kg --key Order -- expr 5 '*' << END
row 2: refreshed: "20" is now "25"
row 4: refreshed: "20" is now "25"
row 5: filled: "25"
1 filled, 2 refreshed, 0 outdated, 0 failed, 1 typed by hand
END
grep -q 'Cost.*Shipping' errors
holds Order,Kg,Shipping B2,5,25 C3,3,8 D4,5,25 F6,5,25
