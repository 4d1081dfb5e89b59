#!/bin/sh
# Runs the built program on far more business and members, and a far longer motion, than a small
# chamber has.
set -eu

orders=$(dirname "$0")/../examples/skerry.orders
opening='sitting 2027-01-09, present Ada, Ben, Cy, Di, Ed'

# 10,000 motions are postponed, each with an amendment pending, and all come back in turn.
awk -v opening="$opening" 'BEGIN {
  print opening
  for (i = 1; i <= 10000; i++) {
    print "Ada moves main \"Pay 500 to boat " i ".\", seconded by Ben"
    print "Cy moves amend, strike 1st \"500\", insert \"700\", seconded by Di"
    print "Ed moves postpone 2027-02-06, seconded by Di"
    print "vote without objection"
  }
  print "sitting closes"
  print "sitting 2027-02-06, present Ada, Ben, Cy, Di, Ed"
  for (i = 1; i <= 20000; i++) print "vote 3 for, 2 against"
}' > many
"$PROGRAM" minutes "$orders" many > out
test "$(grep -c 'adopted as a resolution' out)" = 10000
grep -q 'Pay 700 to boat 10000\.' out
"$PROGRAM" next "$orders" many > out
grep -q 'The floor is clear' out

# A motion of 50,000 words is amended 20 times.
awk -v opening="$opening" 'BEGIN {
  print opening
  printf "Ada moves main \"That"
  for (i = 1; i < 50000; i++) printf " w%d", i
  print "\", seconded by Ben"
  for (i = 1; i <= 20; i++) {
    print "Cy moves amend, strike \"w" i "\", seconded by Di"
    print "vote without objection"
  }
}' > long
"$PROGRAM" next "$orders" long > out
grep -q '^ *That w21 w22 ' out

# 50,000 members are present, and the last of them is then entered again in other capitals.
sed 's/seats 9/seats 60000/' "$orders" > wide
awk 'BEGIN {
  printf "sitting 2027-01-09, present Ada"
  for (i = 1; i <= 25000; i++) printf ", Ben%d", i
  print ""
  for (i = 1; i < 25000; i++) print "Cy" i " arrives"
  print "CY24999 arrives"
}' > crowd
code=0
"$PROGRAM" next wide crowd > out 2> err || code=$?
test "$code" = 1
grep -q ':25001: Cy24999 is already present' err
