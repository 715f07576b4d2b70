#!/bin/sh
# Makes the real C code fail, by limiting its process to STET_FOREIGN_MB megabytes. An answer may
# take a quarter of that.
. "$(dirname "$0")/helpers.sh"

# This prints about 5 MB.
awk 'BEGIN {
  print "report ledger"
  for (i = 0; i < 100000; i++) print "row -1.25 Item " i
  print "total\nend"
}' > batch

# Saves what a command prints with no limit.
save_whole() {
  expect_exit 0 "$PROGRAM" $1 batch
  mv out whole
}

run_within() {
  run env STET_FOREIGN_MB="$1" "$PROGRAM" $2 batch
}

expect_no_answer() {
  [ "$code" = 4 ] && [ ! -s out ] && [ "$(tail -n 1 err)" = "reports: the C code didn't answer" ] ||
    fail "exit code 4 and no output"
}

expect_whole() {
  [ "$code" = 0 ] && cmp -s whole out || fail "exit code 0 and the whole output"
}

# Wherever the memory runs out, a command prints what it would with no limit, or says that it can't.
for command in print 'print --old' compare mend 'mend --edited'; do
  save_whole "$command"

  # The text is too long to be an answer.
  for megabytes in 12 14 16 18; do
    run_within $megabytes "$command"
    expect_no_answer
  done

  # Whether these are enough depends on the C library.
  for megabytes in 20 22 24 28 32 36 40; do
    run_within $megabytes "$command"
    if [ "$code" = 0 ]; then expect_whole; else expect_no_answer; fi
  done

  run_within 400 "$command"
  expect_whole
done

# Each report fits by itself, but the narrow one doesn't once it has the wide one's labels.
awk 'BEGIN {
  print "report wide\nlabel-width 1000\nreport narrow"
  for (i = 0; i < 20000; i++) print "row 0"
}' > batch
run_within 40 mend
expect_no_answer
save_whole 'mend --edited'
run_within 40 'mend --edited'
expect_whole
