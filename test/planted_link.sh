#!/bin/sh
# Saved answers that are a link to another client's sheet are refused, and neither sheet changes.
. "$(dirname "$0")/helpers.sh"

mkdir client
mkdir -m 700 client/s.csv.fill
printf 'Order,Kg,Cost\nA1,1,\n' > client/s.csv
printf 'Order,Kg,Cost\nZ1,1,40\nZ2,2,90' > other.csv
cksum client/s.csv other.csv > untouched

expect_refusal() {
  run 2 client/s.csv --column Cost --input Kg -- expr 4 '*' < /dev/null
  grep -q s.csv.fill/answers errors
  cksum client/s.csv other.csv | diff untouched -
}

ln -s ../../other.csv client/s.csv.fill/answers
expect_refusal

rm client/s.csv.fill/answers
ln other.csv client/s.csv.fill/answers
expect_refusal
