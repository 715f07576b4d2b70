# Each report is right by itself. The statement comes out wrong after rent or refunds.

# This one tidies up after itself.
report payroll Payroll
group Office
row 2400.00 A. Okafor
row 2150.00 M. Lindqvist
subtotal
total
end

# This one leaves its short page length behind.
report rent Rent roll
page-length 12
row 950.00 Flat 1
row 875.00 Flat 2
total
end

# This one prints no total, so its sum is never cleared.
report refunds Refunds issued
row -40.00 Damaged parcel
row -12.50 Late delivery
end

report statement Monthly statement
row 5200.00 Opening balance
group Receipts
row 1825.00 Rents
row 3310.40 Sales
row 18.22 Interest
subtotal
group Payments
row -4550.00 Payroll
row -52.50 Refunds
row -310.75 Utilities
subtotal
total
end
