#!/bin/sh
# A price that was typed before a fill without a key stays the client's.
. "$(dirname "$0")/helpers.sh"

# The sheet has a byte-order mark, quotes, a blank line and CR LF, which all have to stay.
sheet() { printf '\357\273\277Order,Note,Kg,Cost\r\nA1,"two\r\nlines",2,%s\r\n\r\n"B2",,1,%s\r\n' "$@"; }
sheet '' '' > s.csv
quote_after :
fill 0 --key Order -- sh quote.sh << END
row 2: filled: "8"
row 4: filled: "4"
2 filled, 0 outdated, 0 failed
END
sheet 8 4 | cmp - s.csv

# The client gives B2 a new weight, and types its answer.
save Order,Kg,Cost A1,2,8 B2,2,8 C3,3,
fill 0 -- sh quote.sh << END
row 4: filled: "12"
1 filled, 0 outdated, 0 failed
END
holds Order,Kg,Cost A1,2,8 B2,2,8 C3,3,12

# Both keys are new, and both weights change during the run, but only A1 has become ours.
save Order,Kg,Cost A1,2,8 B2,2,8 C3,3,12 D4,5,
quote_after "sed -i 's/,2,8\$/,3,8/' s.csv"
fill 1 --key Order -- sh quote.sh << END
row 2: refreshed: "8" is now "12"
row 5: filled: "20"
row 3: outdated: "8" is an answer for other inputs or another command
1 filled, 1 refreshed, 1 outdated, 0 failed
END
holds Order,Kg,Cost A1,3,12 B2,3,8 C3,3,12 D4,5,20
