#!/bin/sh
# Runs the built program, $PROGRAM, on real files. It starts in an empty folder.
set -e

expect_exit() {
  expected=$1
  shift
  code=0
  "$PROGRAM" "$@" > out 2> err || code=$?
  [ "$code" = "$expected" ] || { echo "$*: expected exit code $expected, got $code"; head err; exit 1; }
}

# A note keeps its byte order mark, its line endings and its permissions.
printf 'pump price = 990 F/L\n' > prices
printf '\357\273\277fuel = 40 L * pump price =>\r\nCalm sea.' > trip
printf '\357\273\277fuel = 40 L * pump price => {39 600 francs}\r\nCalm sea.' > expected
chmod 640 trip
expect_exit 0 trip --prices prices
cmp trip expected
ls -l trip | grep -q '^-rw-r-----'

expect_exit 1 trip
grep -qF "trip:1: error: \"pump price\" isn't defined" err
expect_exit 2 missing
expect_exit 2

# 100,000 lines, each of which needs the one below it.
chain() { awk 'BEGIN { for (i = 0; i < 100000; i++) print "sale " i " = sale " i + 1 " + 10 F =>" }'; }
{ chain; echo 'sale 100000 = 0 F'; } > long
expect_exit 0 long
[ "$(head -n 1 long)" = 'sale 0 = sale 1 + 10 F => {1 000 000 francs}' ]

# Closing that chain into a circle leaves none of its answers.
sed 's/^sale 100000 = 0 F$/sale 100000 = sale 0/' long > circle
expect_exit 1 circle
[ "$(grep -c '=> {error: circular definition' circle)" = 100000 ]

# The same chain as a price file: a doubt about its last price reaches the first, from the end of a
# long note whose other lines mention prices too.
{ chain; echo 'sale 100000 = 0 F'; } > prices
{
  awk 'BEGIN { for (i = 0; i < 100000; i++) print "tax on sale " i " = 2% of sale " i " =>" }'
  echo 'Today sale 100000 = 5 F'
} > doubted
expect_exit 1 doubted --prices prices
[ "$(grep -c 'line 100001 may be setting "sale 100000"' doubted)" = 100000 ]

# 100,000 equal shares, with odd francs for the first three.
awk 'BEGIN {
  printf "divide 700 003 F by 1.5 for hand 0"
  for (i = 1; i < 100000; i++) printf ", 1.5 for hand %d", i
  print " =>\nhand 2 pay =>\nhand 3 pay =>"
}' > crowd
expect_exit 0 crowd
grep -qxF 'hand 2 pay => {8 francs}' crowd
grep -qxF 'hand 3 pay => {7 francs}' crowd

# One line with 100,000 equals signs, and one whose marker follows 100,000 arrows that are story.
printf 'pump price = 990 F/L\n' > prices
awk 'BEGIN {
  for (i = 0; i < 100000; i++) printf "hand %d = 1, ", i
  print "pump price = 5 F/L\npump price =>"
  for (i = 0; i < 50000; i++) printf "8/1 => Dakar: "
  printf "divide 9 F by 1 for crew #"
  for (i = 0; i < 50000; i++) printf " => home"
  print " =>\ncrew pay =>"
}' > wide
expect_exit 1 wide --prices prices
grep -qF 'line 1 may be setting "pump price": put that on a line of its own' wide
grep -qxF 'crew pay => {9 francs}' wide

# The crew's pay reaches 50,000 debtors through 50,000 definitions, and a running total adds up
# the pay of 50,000 others.
awk 'BEGIN {
  print "settle up =>\ndivide 550 000 F equally among crew =>\nrest 50000 = crew pay\ntotal 0 = 0 F"
  printf "divide rest 0 equally among hand 0"
  for (i = 1; i < 50000; i++) printf ", hand %d", i
  print " =>"
  for (i = 0; i < 50000; i++) {
    print "rest " i " = rest " i + 1 " - 1 F\nhand " i " owes 3 F =>"
    print "divide 1 F equally among cook " i " =>\ntotal " i + 1 " = total " i " + cook " i " pay"
  }
}' > debtors
expect_exit 0 debtors
grep -qF '{450 000 francs in cash: 50 000 for crew, 7 for hand 0 (earned 10, still owes 0), ' debtors

# The same in coins of 5 francs, and then with a doubt about that coin on its last line.
{ cat debtors; echo 'smallest coin = 5 F'; } > coins
expect_exit 0 coins
grep -qF '{300 000 francs in cash: 50 000 for crew, 5 for hand 0 (earned 10, is due 2), ' coins
{ cat debtors; echo 'Today the smallest coin = 5 F'; } > coins
expect_exit 1 coins
grep -qF 'settle up => {error: line 200006 may be setting "smallest coin"' coins

# The same doubt at the end of a long price file.
{ chain; echo 'Today the smallest coin = 5 F'; } > prices
expect_exit 1 debtors --prices prices
grep -qF 'settle up => {error: line 100001 of the price file may be setting "smallest coin"' debtors

# The running total of 50,000 pays is subtracted, on a line with 100,000 numbers in its label.
awk 'BEGIN {
  printf "Receipts"
  for (i = 0; i < 100000; i++) printf " #%d,", i
  print " paid: divide 90 000 F - total 50000 equally among Awa =>"
}' >> debtors
expect_exit 1 debtors
grep -qF 'settle up => {error: line 200006 subtracts a pay' debtors

# 30,000 trips in one note, each of which ends by settling up.
awk 'BEGIN {
  for (i = 0; i < 30000; i++) print "divide 9 F equally among Awa =>\nAwa owes 2 F =>\nsettle up =>"
}' > trips
expect_exit 0 trips
[ "$(grep -cF '{210 000 francs in cash: 210 000 for Awa (earned 270 000, ' trips)" = 30000 ]
