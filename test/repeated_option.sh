#!/bin/sh
# A second --key is refused, and doesn't replace the first.
. "$(dirname "$0")/helpers.sh"

start Order,Line,Kg,Cost A1,1,1,
fill 2 --key Order --key Line -- expr 4 '*' < /dev/null
grep -q -e --key errors
holds Order,Line,Kg,Cost A1,1,1,
