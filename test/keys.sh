#!/bin/sh
# Follows an order sheet by its key through a series of edits and runs, with real commands.
. "$(dirname "$0")/helpers.sh"

# This fails for the weight x, and if it's ever asked about a weight twice.
price='[ "$0" != x ] || { echo no route >&2; exit 3; }; mkdir "asked-$0" && echo $(($0 * 4)).50'

header=Order,Kg,Cost

# Answers are saved before there's a key.
save $header A1,1, B2,2,
fill 0 -- sh -c "$price" << END
row 2: filled: "4.50"
row 3: filled: "8.50"
2 filled, 0 outdated, 0 failed
END
holds $header A1,1,4.50 B2,2,8.50

# Every key is new.
save $header A1,1,4.5 B2,5,8.50 C3,3, D4,4, E5,x, F6,2, G7,6,free
fill 1 --key Order -- sh -c "$price" << END
row 7: filled: "8.50"
row 4: filled: "12.50"
row 5: filled: "16.50"
row 3: outdated: "8.50" is an answer for other inputs or another command
row 6: failed: the command exited with 3: no route
3 filled, 1 outdated, 1 failed, 1 typed by hand
END
holds $header A1,1,4.5 B2,5,8.50 C3,3,12.50 D4,4,16.50 E5,x, F6,2,8.50 G7,6,free

# Ours are refreshed, and the client's are typed even where they equal an answer.
save $header F6,2,12.50 A1,3,4.5 H8,1, C3,7,12.50 E5,x,4.50 D4,x,16.50 B2,5,8.50 G7,6,free
fill 1 --key Order -- sh -c "$price" << END
row 3: refreshed: "4.5" is now "12.50"
row 4: filled: "4.50"
row 5: refreshed: "12.50" is now "28.50"
row 7: outdated: "16.50" is an answer for other inputs or another command
row 7: failed: the command exited with 3: no route
row 8: outdated: "8.50" is an answer for other inputs or another command
1 filled, 2 refreshed, 2 outdated, 1 failed, 3 typed by hand
END
holds $header F6,2,12.50 A1,3,12.50 H8,1,4.50 C3,7,28.50 E5,x,4.50 D4,x,16.50 B2,5,8.50 G7,6,free

# A1 has changed back, and C3 has lost its input.
save $header F6,3,12.50 A1,3,4.50 D4,1,16.50 C3,,28.50 E5,2, B2,5,
fill 1 --key Order -- sh -c "$price" << END
row 4: refreshed: "16.50" is now "4.50"
row 6: filled: "8.50"
row 7: filled: "20.50"
row 3: outdated: "4.50" is an answer for other inputs or another command
row 5: outdated: "28.50" is an answer for other inputs or another command
2 filled, 1 refreshed, 2 outdated, 0 failed, 1 typed by hand
END
holds $header F6,3,12.50 A1,3,4.50 D4,1,4.50 C3,,28.50 E5,2,8.50 B2,5,20.50

# H8 is back, D4 is repeated and J9 is new.
save $header F6,4,12.50 H8,2,4.50 D4,2,4.50 D4,2, ,4, J9,4,8.50 E5,1,8.50
fill 1 --key Order -- sh -c "$price" << END
row 3: refreshed: "4.50" is now "8.50"
row 5: filled: "8.50"
row 6: filled: "16.50"
row 8: refreshed: "8.50" is now "4.50"
row 4: outdated: "4.50" is an answer for other inputs or another command
row 7: outdated: "8.50" is an answer for other inputs or another command
2 filled, 2 refreshed, 2 outdated, 0 failed, 1 typed by hand
END
grep -q D4 errors
holds $header F6,4,12.50 H8,2,8.50 D4,2,4.50 D4,2,8.50 ,4,16.50 J9,4,8.50 E5,1,4.50

# Another command gives the same price for E5.
save $header B2,5,20.50 E5,1,4.50 F6,4,12.50
fill 0 --key Order -- sh -c 'echo 4.5' << END
row 2: refreshed: "20.50" is now "4.5"
0 filled, 1 refreshed, 0 outdated, 0 failed, 1 typed by hand
END
holds $header B2,5,4.5 E5,1,4.50 F6,4,12.50

# The client types in B2 while its new answer is being calculated.
save $header B2,5,4.5 E5,1,4.50
fill 0 --key Order -- sh -c '[ "$0" != 5 ] || sed -i "s/^B2,5,4.5$/B2,5,12.50/" s.csv; echo 7' << END
row 3: refreshed: "4.50" is now "7"
0 filled, 1 refreshed, 0 outdated, 0 failed, 1 typed by hand
END
holds $header B2,5,12.50 E5,1,7

# The column to fill can't be the key.
save $header A1,1,
fill 2 --key Cost -- sh -c 'echo 7' < /dev/null
holds $header A1,1,
