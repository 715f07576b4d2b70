#!/bin/sh
# Makes the real C code fail, by limiting its process to STET_FOREIGN_MB megabytes. An answer may
# take a quarter of that. This runs in an empty folder, with the built program in $PROGRAM.
set -eu

# This prints about 5 MB.
awk 'BEGIN {
  print "report ledger"
  for (i = 0; i < 100000; i++) print "row -1.25 Item " i
  print "total\nend"
}' > batch

run_within() {
  what="$2 within $1 MB"
  code=0
  STET_FOREIGN_MB=$1 "$PROGRAM" $2 batch > out 2> err || code=$?
}

fail() {
  echo "$what: expected $1, but got exit code $code and $(wc -c < out) bytes: $(cat err)"
  exit 1
}

expect_no_answer() {
  [ "$code" = 4 ] && [ ! -s out ] && [ "$(tail -n 1 err)" = "reports: the C code didn't answer" ] ||
    fail "exit code 4 and no output"
}

for command in print 'print --old' compare; do
  for megabytes in 12 16; do
    run_within $megabytes "$command"
    expect_no_answer
  done
done

# Here the memory runs out partway through the text.
run_within 18 print
expect_no_answer
