#!/bin/sh
# Runs the built program on batches that call for many replays.
. "$(dirname "$0")/helpers.sh"

# Runs a command, and checks that it ends in time with exit code 1, and the cksum of what it prints.
# It gets four times its target, since the scripts run side by side, on a machine that may be slow.
expect_findings() {
  target_seconds=$1
  expected_sum=$2
  shift 2

  # A command that runs out of time gives exit code 124.
  expect_exit 1 timeout $((4 * target_seconds)) "$PROGRAM" "$@"
  [ "$(cksum < out)" = "$expected_sum" ] || fail "cksum $expected_sum, and not $(cksum < out)"
}

# Every other report sets its own layout, and none closes its group or its page.
awk 'BEGIN { for (i = 0; i < 50; i++) {
  print "report r" i
  if (i % 2 == 0) print "page-length 40\nlabel-width 24\namount-width 12\nnegatives brackets"
  print "row 5 Opening\ngroup G" i
  for (j = 1; j < 100; j++) print "row " (j % 5 ? 10 + i : -3) " Item " j
} }' > slow.batch
expect_findings 30 '413423728 2889619' compare slow.batch

# Each payslip leaves the same label width behind, and the ledger is tidy.
awk 'BEGIN {
  for (i = 0; i < 1000; i++) print "report slip" i "\nlabel-width 24\nrow 2400 Pay\ntotal\nend"
  print "report ledger"
  for (i = 0; i < 500000; i++) print "row 1.25 Item " i
  print "total\nend"
}' > mixed.batch
expect_findings 15 '785991158 65701' mend mixed.batch
