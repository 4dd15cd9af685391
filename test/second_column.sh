#!/bin/sh
# An old answer is outdated in each column that its command was used for, and in no other.
. "$(dirname "$0")/helpers.sh"

# Shipping is filled by one command, and then by another.
start Order,Kg,Shipping E5,6,
run 0 s.csv --column Shipping --input Kg --key Order -- expr 4 '*' << END
row 2: filled: "24"
1 filled, 0 outdated, 0 failed
END
save Order,Kg,Shipping B2,5,
run 0 s.csv --column Shipping --input Kg --key Order -- expr 5 '*' << END
row 2: filled: "25"
1 filled, 0 outdated, 0 failed
END

# Back gets the saved 25. Its 24 is typed, since that command was never used for Back.
save Order,Kg,Shipping,BackKg,Back B2,5,25,5, C3,3,8,2, D4,5,25,1,24
run 0 s.csv --column Back --input BackKg -- expr 5 '*' << END
row 2: filled: "25"
row 3: filled: "10"
2 filled, 0 outdated, 0 failed, 1 typed by hand
END

# The 25 is outdated too, though it was calculated for Shipping.
run 1 s.csv --column Back --input BackKg -- expr 6 '*' << END
row 2: outdated: "25" is an answer for other inputs or another command
row 3: outdated: "10" is an answer for other inputs or another command
0 filled, 2 outdated, 0 failed, 1 typed by hand
END
holds Order,Kg,Shipping,BackKg,Back B2,5,25,5,25 C3,3,8,2,10 D4,5,25,1,24
