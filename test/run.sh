#!/bin/sh
# Tests the output and exit codes of the built program.
. "$(dirname "$0")/helpers.sh"

printf 'report bill\nrow -1 Fee\ntotal\nend\n' > batch
expect_exit 0 "$PROGRAM" print batch
expect_text out 'Total                                     -1.00'

# The month-end example.
example=$project/examples/month-end.batch
expect_exit 1 "$PROGRAM" compare "$example"
expect_text out 'left by rent: rw_set_page_length at line 14'
expect_text out 'statement is spoiled by refunds, through rw_running_sum'
expect_text out 'Pages changed in 14 orders: 8 in the old writer, 0 in the replacement'
expect_exit 0 "$PROGRAM" compare "$example" --order payroll,statement
expect_exit 1 "$PROGRAM" mend "$example"
expect_text out 'after line 18: add reset rw_page_length'
expect_exit 0 "$PROGRAM" mend "$example" --edited
mv out mended
expect_exit 0 "$PROGRAM" compare mended

for name in payroll rent refunds statement; do
  expect_exit 0 "$PROGRAM" print "$example" --old --order $name
  cat out >> each_alone
done
expect_exit 0 "$PROGRAM" print "$example"
cmp each_alone out

# The C formatter keeps its style in globals, and only a new process for each report clears them.
# Each setting has to change its own report, and leave the next one as it is alone.
expect_setting_stays() {
  printf 'report %b\nrow -1 Fee\ntotal\nend\n' "styled\n$1" bill > pair
  for name in styled bill; do
    expect_exit 0 "$PROGRAM" print pair --old --order $name
    mv out $name
  done
  expect_text styled "$3"
  expect_text bill 'Total                                     -1.00'

  expect_exit 0 "$PROGRAM" print pair
  cat styled bill | cmp - out
  expect_exit 0 "$PROGRAM" print pair --order bill,styled
  cat bill styled | cmp - out

  # The old writer does pass it on, but only within one order.
  expect_exit 1 "$PROGRAM" compare pair
  expect_text out "bill is spoiled by styled, through $2"
  expect_text out 'Pages changed in 2 orders: 1 in the old writer, 0 in the replacement'
}

expect_setting_stays 'label-width 9' rw_label_width 'Total              -1.00'
expect_setting_stays 'amount-width 6' rw_amount_width 'Total                             -1.00'
expect_setting_stays 'negatives brackets' rw_negatives 'Total                                     (1.00)'

# A long report, after one that leaves a sum behind.
awk 'BEGIN {
  print "report slip\nrow 1\nend\nreport ledger\ngroup Sales"
  for (i = 0; i < 200000; i++) print "row 1.25 Item " i
  print "subtotal\ntotal\nend"
}' > long
expect_exit 0 "$PROGRAM" print long
expect_text out 'Total                                250,000.00'
expect_exit 1 "$PROGRAM" compare long
expect_text out 'old writer: ledger, pages 1-3637'
expect_text out 'left by slip: rw_row at line 2'

expect_exit 1 "$PROGRAM" mend long
expect_text out 'slip spoils ledger'

# A page for each of 100,000 departments.
awk 'BEGIN {
  print "report pay"
  for (i = 1; i <= 100000; i++) print "new-page\ngroup D" i "\nnew-page\nrow 1.25 Clerk\nsubtotal"
  print "total\nend"
}' > departments
expect_exit 0 "$PROGRAM" print departments
[ "$(grep -c 'Page' out)" = 100000 ]
[ "$(grep -c 'Carried forward' out)" = 99999 ]
expect_text out 'Total                                125,000.00'

# A thousand small reports, each of which leaves different values behind and spoils all the others.
awk 'BEGIN {
  for (i = 1; i <= 1000; i++) print "report r" i "\npage-length " 60 + i "\ngroup G" i "\nrow " i "\neject"
}' > many
expect_exit 1 "$PROGRAM" mend many
expect_text out "r1000 spoils $(seq -f 'r%g' -s ', ' 999)"
expect_text out 'Reports to mend: 1000 of 1000'
expect_exit 0 "$PROGRAM" mend many --edited
mv out mended
expect_exit 0 "$PROGRAM" mend mended
expect_exit 0 "$PROGRAM" print many
mv out each_alone
expect_exit 0 "$PROGRAM" print mended --old
cmp each_alone out

expect_exit 2 "$PROGRAM" print missing
expect_text err 'no such file or folder'

# Output that's lost is never taken for success, or for a changed page.
if [ -c /dev/full ]; then
  printf 'report slip\nnegatives brackets\nreport bill\nrow -1 Fee\ntotal\nend\n' > untidy
  for command in print compare mend 'mend --edited'; do
    expect_exit 3 sh -c '"$PROGRAM" $1 untidy > /dev/full' sh "$command"
    expect_text err 'the output is incomplete'
  done
fi

expect_exit 0 "$PROGRAM" --help
expect_text out usage
