#!/bin/sh
# Fills only the chosen rows of order sheets, with real commands.
. "$(dirname "$0")/helpers.sh"

count_calls='echo "$0" >> asked; echo "$0 kg, call $(wc -l < asked)"'
start Order,Method,Kg,Cost A1,courier,1, B2,pickup,2, C3,courier,3, D4,Courier,4, E5,pickup,1,
fill 0 --only Method=courier -- sh -c "$count_calls" << END
row 2: filled: "1 kg, call 1"
row 4: filled: "3 kg, call 2"
2 filled, 0 outdated, 0 failed, 3 skipped
END
holds Order,Method,Kg,Cost 'A1,courier,1,"1 kg, call 1"' B2,pickup,2, \
  'C3,courier,3,"3 kg, call 2"' D4,Courier,4, E5,pickup,1,

# Its answers are used without it.
fill 0 -- sh -c "$count_calls" << END
row 6: filled: "1 kg, call 1"
row 3: filled: "2 kg, call 3"
row 5: filled: "4 kg, call 4"
3 filled, 0 outdated, 0 failed
END
holds Order,Method,Kg,Cost 'A1,courier,1,"1 kg, call 1"' 'B2,pickup,2,"2 kg, call 3"' \
  'C3,courier,3,"3 kg, call 2"' 'D4,Courier,4,"4 kg, call 4"' 'E5,pickup,1,"1 kg, call 1"'

# The value is empty, among rows that are short, typed, long and blank.
start Order,Kg,Cost,Shipped A1,1,, B2,2 C3,heavy,,Monday D4,4,free,Monday E5,5,free, \
  F6,6,,Monday,late ',,,see notes'
fill 1 --only Shipped= -- expr 4 '*' << END
row 2: filled: "4"
row 3: filled: "8"
row 7: failed: it has more cells than the header
2 filled, 0 outdated, 1 failed, 1 typed by hand, 2 skipped
END
holds Order,Kg,Cost,Shipped A1,1,4, B2,2,8 C3,heavy,,Monday D4,4,free,Monday E5,5,free, \
  F6,6,,Monday,late ',,,see notes'

# A row has to match each, and a value may have an = in it.
start Order,Method,Zone,Kg,Cost A1,courier,z=1,1, B2,pickup,z=1,2, C3,courier,z=2,5,
fill 0 --key Order --only Method=courier --only Zone=z=1 -- expr 4 '*' << END
row 2: filled: "4"
1 filled, 0 outdated, 0 failed, 2 skipped
END
holds Order,Method,Zone,Kg,Cost A1,courier,z=1,1,4 B2,pickup,z=1,2, C3,courier,z=2,5,

# B2 is now chosen, and A1 has a new weight.
save Order,Method,Zone,Kg,Cost C3,courier,z=2,5, B2,courier,z=1,2, A1,courier,z=1,3,4
fill 0 --key Order --only Method=courier --only Zone=z=1 -- expr 4 '*' << END
row 3: filled: "8"
row 4: refreshed: "4" is now "12"
1 filled, 1 refreshed, 0 outdated, 0 failed, 1 skipped
END
holds Order,Method,Zone,Kg,Cost C3,courier,z=2,5, B2,courier,z=1,2,8 A1,courier,z=1,3,12

# The client changes which rows are chosen while the command runs.
edit='[ "$0" != 1 ] || sed -i "s/B2,courier/B2,pickup/; s/C3,pickup/C3,courier/" s.csv; echo $(($0 * 4))'
start Order,Method,Kg,Cost A1,courier,1, B2,courier,2, C3,pickup,3,
fill 0 --only Method=courier -- sh -c "$edit" << END
row 2: filled: "4"
row 4: filled: "12"
2 filled, 0 outdated, 0 failed, 1 skipped
END
holds Order,Method,Kg,Cost A1,courier,1,4 B2,pickup,2, C3,courier,3,12

# The heading has to be there, and can't be the column to fill.
start Order,Kg,Cost A1,1,
fill 2 --only Status=open -- expr 4 '*' < /dev/null
grep -q Status errors
fill 2 --only Cost= -- expr 4 '*' < /dev/null
holds Order,Kg,Cost A1,1,
