#!/bin/sh
# Tests the output and exit codes of the built program, $PROGRAM. It runs in an empty folder.
set -e
set -u

# Runs a command, saves what it prints in the files out and err, and checks its exit code.
expect_exit() {
  expected_code=$1
  shift
  code=0
  "$@" > out 2> err || code=$?
  if [ "$code" != "$expected_code" ]; then
    echo "$*: expected exit code $expected_code, but got $code: $(cat err)"
    exit 1
  fi
}

expect_text() {
  grep -qF -- "$2" "$1" || { echo "expected '$2' in $1, but got: $(cat "$1")"; exit 1; }
}

printf 'product,can_size,min_celsius,minutes\npeas,A2,121,1\n' > plan
cat > log <<END
2027-01-08T06:00:00Z,R1,LOAD,B1,peas,A2
2027-01-08T06:01:00Z,R1,PHASE,cook
2027-01-08T06:01:00Z,R1,TEMP,121
2027-01-08T06:02:00Z,R1,TEMP,121
END

expect_exit 1 "$PROGRAM" --schedule plan --out unfinished log
expect_text out 'no completed cook'
expect_text unfinished/examine.csv B1

echo 2027-01-08T06:02:00Z,R1,PHASE,cool >> log
cat log | expect_exit 0 "$PROGRAM" --schedule plan --out finished -
expect_text out '1 batch, 1 passed.'
expect_text finished/batch-0001.txt 'Result: passed'
diff out finished/summary.txt

expect_exit 1 "$PROGRAM" --schedule plan --out silent --max-silence 59s log
expect_text silent/examine.csv 'the log fell silent for too long'

expect_exit 3 "$PROGRAM" --schedule plan --out unfinished log
expect_text unfinished/batch-0001.txt 'Result: EXAMINE'

mkdir empty
expect_exit 0 "$PROGRAM" --schedule plan --out empty/ log
diff -r empty finished

expect_exit 2 "$PROGRAM" --schedule plan --out none missing
expect_text err 'no such file or folder'

expect_exit 0 "$PROGRAM" --help
expect_text out usage
