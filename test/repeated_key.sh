#!/bin/sh
# A key that has been repeated is new again, but a price that was typed under it stays.
. "$(dirname "$0")/helpers.sh"

start Order,Kg,Cost A1,2, B2,1, C3,2,8
quote_after :
fill 0 --key Order -- sh quote.sh << END
row 2: filled: "8"
row 3: filled: "4"
2 filled, 0 outdated, 0 failed, 1 typed by hand
END
holds Order,Kg,Cost A1,2,8 B2,1,4 C3,2,8

# The client has typed A1's answer, and repeats its key during the run.
save Order,Kg,Cost A1,1,4 B2,1,4 C3,2,8 D4,5,
quote_after 'echo A1,, >> s.csv'
fill 0 --key Order -- sh quote.sh << END
row 5: filled: "20"
1 filled, 0 outdated, 0 failed, 1 typed by hand
END
grep -q A1 errors
holds Order,Kg,Cost A1,1,4 B2,1,4 C3,2,8 D4,5,20 A1,,

# A1 is unique again. It gets a new weight, and so does B2, whose price is ours.
save Order,Kg,Cost A1,1,4 B2,1,4 C3,2,8 D4,5,20 E5,6,
quote_after "sed -i 's/^A1,1,/A1,5,/; s/^B2,1,/B2,5,/' s.csv"
fill 1 --key Order -- sh quote.sh << END
row 3: refreshed: "4" is now "20"
row 6: filled: "24"
row 2: outdated: "4" is an answer for other inputs or another command
1 filled, 1 refreshed, 1 outdated, 0 failed, 1 typed by hand
END
holds Order,Kg,Cost A1,5,4 B2,5,20 C3,2,8 D4,5,20 E5,6,24

# D4's price is ours. Its row is copied, and that's the only change that this run sees.
save Order,Kg,Cost D4,5,20 D4,5,20
quote_after :
fill 0 --key Order -- sh quote.sh << END
0 filled, 0 outdated, 0 failed
END
grep -q D4 errors
holds Order,Kg,Cost D4,5,20 D4,5,20

# So D4 is new, and its stale price is only reported.
save Order,Kg,Cost D4,6,20
fill 1 --key Order -- sh quote.sh << END
row 2: outdated: "20" is an answer for other inputs or another command
0 filled, 1 outdated, 0 failed
END
holds Order,Kg,Cost D4,6,20
