# What the shell scripts here share. Each of them starts in an empty folder, and reads this with `.`.
set -eu

# These write and compare s.csv. Each argument is one of its lines.
save() { printf '%s\n' "$@" > s.csv; }
holds() { printf '%s\n' "$@" | diff - s.csv; }

# Saves a new sheet, of which nothing is remembered.
start() {
  rm -rf s.csv.fill
  save "$@"
}

# Takes the exit code to expect, and the program's arguments. The report to expect is read from
# standard input, and the program's standard error is left in the file `errors`.
run() {
  expected=$1 code=0
  shift
  "$PROGRAM" "$@" > report 2> errors || code=$?
  diff - report
  test "$code" = "$expected"
}

# The same, for the usual job of filling Cost from Kg in s.csv.
fill() {
  expected=$1
  shift
  run "$expected" s.csv --column Cost --input Kg "$@"
}

# Writes quote.sh, which runs these commands, as a client who edits during a run, and then prints
# four times the weight. To the program, `sh quote.sh` is the same command each time.
quote_after() { printf '%s\necho $(($1 * 4))\n' "$1" > quote.sh; }
