report refunds Refunds issued
row -40.00 Damaged parcel
row -12.50 Late delivery
end

report statement Monthly statement
group Receipts
row 1825.00 Rents
row 3310.40 Sales
subtotal
total
end
