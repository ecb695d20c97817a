#!/bin/sh
# Runs the built program, $PROGRAM, on a month of a busy plant's records, and on one endless batch.
set -e

printf 'product,can_size,min_celsius,minutes\npeas,A2,121,30\ncorn,A10,118,35\n' > plan

# Eight cookers each run a batch an hour, with a reading every 10 seconds. Every tenth hour has a
# gap in the middle of its cook.
awk 'BEGIN {
  for (hour = 0; hour < 720; hour++) for (second = 0; second < 3600; second += 10) {
    time = sprintf("2027-01-%02dT%02d:%02d:%02dZ", 1 + hour / 24, hour % 24, second / 60, second % 60)
    for (cooker = 1; cooker <= 8; cooker++) {
      start = time ",R" cooker
      if (second == 0) print start ",LOAD,P" cooker ",peas,A2\n" start ",LOAD,C" cooker ",corn,A10"
      if (second == 60) print start ",PHASE,heat"
      if (second == 600) print start ",PHASE,cook"
      if (second == 1200) print start ",MANUAL,121.3,Ann"
      if (second == 3000) print start ",PHASE,cool"
      if (second == 3500) print start ",PHASE,done"
      if (hour % 10 == 0 && second > 1500 && second < 1600) continue
      print start ",TEMP," (second >= 600 && second < 3000 ? 121.4 : 60)
    }
  }
}' > month

code=0
"$PROGRAM" --schedule plan --out month-review month > out || code=$?
test "$code" = 1
test "$(head -n 1 out)" = '5,760 batches, 5,184 passed. 1,152 baskets to examine. 0 bad lines in the log.'
test "$(ls month-review | wc -l)" -eq 5762
test "$(wc -l < month-review/examine.csv)" -eq 1153

# Each cooker's recorder reads high once a day, which lists that batch and the one before it.
sed '/T12:.*,MANUAL,/s/121.3/121.2/' month > drifting

code=0
"$PROGRAM" --schedule plan --out drifting-review --tolerance 0.1 drifting > out || code=$?
test "$code" = 1
test "$(head -n 1 out)" = '5,760 batches, 4,752 passed. 2,016 baskets to examine. 0 bad lines in the log.'
test "$(grep -c '^  R[1-8]  *690  *30  *0  *+0.2 C$' out)" -eq 8
test "$(grep -c 'read high at its next check' out)" -eq 480

# One day of that month has the same sheets, under the same numbers.
code=0
"$PROGRAM" --schedule plan --out day-review --tolerance 0.1 --day 2027-01-08 drifting > out || code=$?
test "$code" = 1
test "$(head -n 1 out)" = '2027-01-08: 192 batches, 160 passed. 64 baskets to examine. 0 bad lines.'
test "$(grep -c '^  R[1-8]  *23  *1  *0  *+0.2 C$' out)" -eq 8
test "$(ls day-review | wc -l)" -eq 194
for number in $(seq 1345 1536); do
  cmp "day-review/batch-$number.txt" "drifting-review/batch-$number.txt"
done

# Nothing may take time in proportion to the square of a batch's size.
awk 'BEGIN {
  for (basket = 0; basket < 50000; basket++) print "2027-01-01T00:00:00Z,R1,LOAD,B" basket ",peas,A2"
  print "2027-01-01T00:00:00Z,R1,PHASE,cook"
  for (at = 0; at < 200000; at++) {
    start = sprintf("2027-01-%02dT%02d:%02d:%02dZ,R1", 1 + at / 86400, at / 3600 % 24, at / 60 % 60, at % 60)
    print start ",TEMP,122\n" start ",MANUAL," (at % 2 ? 110 : 122) ",Ann\n" start ",TEMP,ERR"
  }
}' > endless

code=0
"$PROGRAM" --schedule plan --out endless-review endless > out || code=$?
test "$code" = 1
test "$(head -n 1 out)" = '1 batch, 0 passed. 50,000 baskets to examine. 200,000 bad lines in the log.'

code=0
"$PROGRAM" --schedule plan --out endless-day-review --day 2027-01-02 endless > out || code=$?
test "$code" = 1
test "$(head -n 1 out)" = '2027-01-02: 1 batch, 0 passed. 50,000 baskets to examine. 86,400 bad lines.'
cmp endless-day-review/batch-0001.txt endless-review/batch-0001.txt

# A long run of garbled lines lies between the 7th and the 8th. After it, the date changes with each
# sound line, and a garbled one follows each. No line's neighbours may take a long search.
awk 'BEGIN {
  eve = "2027-01-07T18:00:00-06:00,R1,TEMP,20"; next_day = "2027-01-08T00:00:00Z,R1,TEMP,20"
  print eve
  for (at = 0; at < 200000; at++) print "garbled"
  for (at = 0; at < 100000; at++) print next_day "\ngarbled\n" eve "\ngarbled"
}' > garbled

code=0
"$PROGRAM" --schedule plan --out garbled-review --day 2027-01-08 garbled > out || code=$?
test "$code" = 1
test "$(head -n 1 out)" = '2027-01-08: 0 batches, 0 passed. 0 baskets to examine. 399,999 bad lines.'

# The loading station's clock is a year fast, so each batch seems to run until next year, and all of
# its cooker's later lines are out of order. The review still has to be in proportion to the log.
head -n 300000 month | sed '/,LOAD,/s/^2027/2028/' > misdated

code=0
"$PROGRAM" --schedule plan --out misdated-review misdated > out || code=$?
test "$code" = 1
test "$(head -n 1 out)" = '824 batches, 0 passed. 1,648 baskets to examine. 297,528 bad lines in the log.'
test "$(cat misdated-review/batch-* | wc -c)" -lt "$(wc -c < misdated)"

# One cooker's batch has nothing but long silences, and another is hot and cold by turns with none.
awk 'BEGIN {
  print "2027-01-01T00:00:00Z,R1,LOAD,B1,peas,A2"
  for (at = 1; at <= 200000; at++) {
    time = sprintf("2027-01-%02dT%02d:%02d:%02dZ", 1 + at / 43200, at / 1800 % 24, at / 30 % 60, at % 30 * 2)
    print time ",R1,TEMP,60\n" time ",R2,TEMP," (at % 2 ? 101 : 100)
  }
}' > lost

code=0
"$PROGRAM" --schedule plan --out lost-review --max-silence 1s lost > out || code=$?
test "$code" = 1
test "$(head -n 1 out)" = '1 batch, 0 passed. 1 basket to examine. 100,000 bad lines in the log.'
test "$(grep -c ' 2 s$' lost-review/batch-0001.txt)" -eq 200000

# R1's clock is stuck, so each of its manual readings is within all of its cook phases. R2's first
# batch has as many just after its cook, which are high checks in its second.
awk 'BEGIN {
  early = "2027-01-01T00:00:00Z"; late = "2027-01-01T00:00:01Z"
  for (at = 0; at < 100000; at++) {
    print early ",R1,PHASE,cook\n" early ",R1,TEMP,122\n" early ",R1,MANUAL,122,Ann\n" early ",R1,PHASE,heat"
    print early ",R2,LOAD,B" at ",peas,A2"
  }
  print early ",R2,PHASE,cook\n" early ",R2,MANUAL,122,Ann"
  for (at = 0; at < 100000; at++) print early ",R2,TEMP,122\n" late ",R2,MANUAL,122,Ann"
  print early ",R2,PHASE,cool\n" late ",R2,PHASE,done"
  print late ",R2,PHASE,cook\n" late ",R2,TEMP,123"
}' > stuck

code=0
"$PROGRAM" --schedule plan --out stuck-review --tolerance 0.5 stuck > out || code=$?
test "$code" = 1
test "$(grep -c '^  R1  *100000  *0  *0  *0 C$' out)" -eq 1
test "$(grep -c '^  R2  *1  *100000  *0  *+1 C$' out)" -eq 1
test "$(grep -c 'read high at its next check' out)" -eq 100000
