#!/bin/sh
# Runs the built program on far more business and members, and a far longer motion, than a small
# chamber has.
set -eu

orders=$(dirname "$0")/../examples/skerry.orders
opening='sitting 2027-01-09, present Ada, Ben, Cy, Di, Ed'

# 10,000 motions are postponed, each with an amendment pending, and all come back in turn.
awk -v opening="$opening" 'BEGIN {
  print opening
  for (i = 1; i <= 10000; i++) {
    print "Ada moves main \"Pay 500 to boat " i ".\", seconded by Ben"
    print "Cy moves amend, strike 1st \"500\", insert \"700\", seconded by Di"
    print "Ed moves postpone 2027-02-06, seconded by Di"
    print "vote without objection"
  }
  print "sitting closes"
  print "sitting 2027-02-06, present Ada, Ben, Cy, Di, Ed"
  for (i = 1; i <= 20000; i++) print "vote 3 for, 2 against"
}' > many
"$PROGRAM" minutes "$orders" many > out
test "$(grep -c 'adopted as a resolution' out)" = 10000
grep -q 'Pay 700 to boat 10000\.' out
"$PROGRAM" next "$orders" many > out
grep -q 'The floor is clear' out

# A motion of 50,000 words is amended 20 times.
awk -v opening="$opening" 'BEGIN {
  print opening
  printf "Ada moves main \"That"
  for (i = 1; i < 50000; i++) printf " w%d", i
  print "\", seconded by Ben"
  for (i = 1; i <= 20; i++) {
    print "Cy moves amend, strike \"w" i "\", seconded by Di"
    print "vote without objection"
  }
}' > long
"$PROGRAM" next "$orders" long > out
grep -q '^ *That w21 w22 ' out

# 50,000 members are present, and the last of them is then entered again in other capitals.
sed 's/seats 9/seats 60000/' "$orders" > wide
awk 'BEGIN {
  printf "sitting 2027-01-09, present Ada"
  for (i = 1; i <= 25000; i++) printf ", Ben%d", i
  print ""
  for (i = 1; i < 25000; i++) print "Cy" i " arrives"
  print "CY24999 arrives"
}' > crowd
code=0
"$PROGRAM" next wide crowd > out 2> err || code=$?
test "$code" = 1
grep -q ':25001: Cy24999 is already present' err

cat "$orders" - > looking_back <<'END'
order 15 "Decided questions"
  motion main, amend
    not renewable for 180 days
  motion reconsider
    question "That the vote on motion ___ be reconsidered."
    effect reconsider main, amend
    rank 9
END

# Under orders that bar repeats, each of the 10,000 motions is compared with all that were postponed
# before it, and then the last is moved again.
sed '/^sitting closes/,$d' many > repeated
echo 'Ada moves main "Pay 500 to boat 10000.", seconded by Ben' >> repeated
"$PROGRAM" next looking_back repeated > out
grep -q "it repeats motion 29998, which hasn't been decided" out

# Under orders that look back on votes, there are 30,000 votes on resolutions: 10,000 are adopted,
# and then each is reconsidered and voted on again, the odd ones to be lost.
awk -v opening="$opening" 'BEGIN {
  print opening
  for (i = 1; i <= 10000; i++) {
    print "Ada moves main \"Pay 500 to boat " i ".\", seconded by Ben"
    print "vote without objection"
  }
  for (i = 1; i <= 10000; i++) {
    print "Cy moves reconsider " i ", seconded by Di"
    print "vote without objection"
    print (i % 2 ? "vote 2 for, 3 against" : "vote 3 for, 2 against")
  }
  print "Ada moves main \"Pay 500 to boat 1.\", seconded by Ben"
}' > reopened
"$PROGRAM" resolutions looking_back reopened > out
test "$(grep -c 'adopted 2027-01-09' out)" = 5000
"$PROGRAM" next looking_back reopened > out
grep -q 'it repeats motion 1, which was lost' out
grep -q 'Motions now in order: main, privilege, recess, adjourn\.' out

# 30,000 amendments to one motion are lost, and one more makes it 50,000 words long. No vote can
# then be reopened, which `next` has to find out without reading those words for each.
awk -v opening="$opening" 'BEGIN {
  print opening
  print "Ada moves main \"Pay 0 for the quay.\", seconded by Ben"
  for (i = 1; i <= 30000; i++) {
    print "Cy moves amend, strike \"0\", insert \"" i "\", seconded by Di"
    print "vote 2 for, 3 against"
  }
  printf "Cy moves amend, add \""
  for (i = 1; i <= 50000; i++) printf " w%d", i
  print "\", seconded by Di"
  print "vote without objection"
  print "Cy moves reconsider 30002, seconded by Di"
  print "vote 2 for, 3 against"
  print "Cy moves amend, strike \"0\", insert \"1\", seconded by Di"
}' > amended
"$PROGRAM" next looking_back amended > out
grep -q 'it repeats motion 2, which was lost' out
test "$(grep -c reconsider out)" = 0

# A motion is corrected 30,000 times beneath an amendment, which is then carried.
cat looking_back - > correcting <<'END'
order 16 "Slips"
  motion main
    mover may correct
END
awk -v opening="$opening" 'BEGIN {
  print opening
  print "Ada moves main \"Pay boat 0 for the quay.\", seconded by Ben"
  print "Cy moves amend, strike \"quay\", insert \"pier\", seconded by Di"
  for (i = 1; i <= 30000; i++) print "Ada corrects 1, strike \"" i - 1 "\", insert \"" i "\""
  print "vote without objection"
}' > corrected
"$PROGRAM" minutes correcting corrected > out
test "$(grep -c '^Ada corrected motion 1' out)" = 30000
grep -q 'Pay boat 30000 for the pier\.' out

# The motion of 50,000 words is corrected 20 times, beneath an amendment to its last word.
awk 'BEGIN {
  print "Cy moves amend, strike \"w49999\", insert \"end\", seconded by Di"
  for (i = 21; i <= 40; i++) print "Ada corrects 1, strike \"w" i "\""
  print "vote without objection"
}' | cat long - > long_corrected
"$PROGRAM" next correcting long_corrected > out
grep -q '^ *That w41 w42 ' out
grep -q ' end$' out
test "$(grep -c 'w49999$' out)" = 0

# A stop is sought in a run of 200,000, and the first of the two that are in no ellipsis is struck.
awk -v opening="$opening" 'BEGIN {
  print opening
  printf "Ada moves main \"Wait"
  for (i = 1; i <= 200000; i++) printf "."
  print "\", seconded by Ben"
  print "Cy moves amend, strike 1st \".\", insert \"so\", seconded by Di"
}' > stops
"$PROGRAM" next "$orders" stops > out
grep -q '\.so\.$' out
