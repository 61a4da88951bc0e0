# Notes

## Open questions
None.

## Rules that must always hold
1. When the new system recalculates an accepted invoice, it gets what the customer paid, to the centavo.
2. The customer gets just as much of each product as before, to the gram, counting bundles and free cases. No row has more decimals than its product permits.
3. A discount is given in full, falls only on lines that qualified for it, and never takes a line below nothing.
4. No price or line moves by more than the allowed adjustment, and what was free stays free. An invoice that can't be matched that way is set aside.
5. The account explains every centavo: what one line gains, others lose.
6. No invoice is lost or imported twice by a run. Each is either imported whole or set aside with a reason.
7. If any two of an invoice's discounts have either no qualifying line in common, or one's lines all among the other's, the order listed never decides whether they fit.
8. Discounts that fit in the order listed are spread in that order.
9. A line is split only by whole units: every part is at least 1, and the fraction stays together on one part.
10. A whole quantity is converted in the same way, whether its product is weighed or counted.
11. A line of 0.00 that isn't marked free gets no discount.
12. The same invoices are accepted with `--join` as without it, and the account has the same figures.
13. Rows of different invoices, products or prices are never joined.
14. An invoice is never imported if another line of the file shows the same id, however damaged the rest of that line is.
15. A run never replaces an existing folder, or changes who may open it.

## Other rules
The owner has decided these:
- The allowed adjustment is two limits in the rules file: how far a unit price may be from the nearest pretax price, and how far a line's total may be from what was paid for it. The invoice's total may not move at all.
- Every line that was paid for qualifies for a discount, unless the rules mark the product as not discountable, or the discount lists the products and bundles that it's for.
- A line is split in three at most, and its parts share its discount in proportion. Lines that look like the old ones matter more than a few more matches.
- The search's bounds stay as README.md lists them, including 0.50 on a line and about 5.00 on the running total.
- A free case is a line at its pretax price, with a discount of the whole amount. That holds even for a product that isn't discountable.
- When tax is rounded once for an invoice, the lines that have the same IEPS rate and the same IVA rate are added up first.
- The file formats are as README.md defines them. import.csv passes names on unchanged, so a spreadsheet would run one that starts with `=`. Only the clerks' two CSV files guard against that.
- Returns, withholdings and IEPS by the liter stay out for now. An invoice with a quantity of zero or less is set aside, and the rules can only give a tax as a rate.
- A quantity is judged by its value, and is never rounded. It may have an exponent or be in quotes. It may have as many decimals as its product's `quantity_decimals`. A bundle is sold whole, but may hold a fraction of such a product.
- A line's amount is its quantity times its price, rounded half up, unless it gives an `amount` that's the same rounded down or up. The total, the discounts and the account go by that amount, and one of 0.00 stays at nothing.
- A line of 0.00 that isn't marked free takes the nearest allowed price that leaves it at nothing. If there's none, the invoice is set aside, and the clerk can mark the line free.
- A joined row has the sum of its rows' quantities and of their discounts, and stands where the first of them stood. The others keep their order, and an invoice's rows are numbered from 1 without gaps.
- With `--join`, a free case stays on its own row, and so do goods that didn't qualify for another row's discount. Such a product still shows twice at one price.
- `--join` moves no centavo. Rows that would round differently as one stay apart, even if another join would make up for it.
- The nearest pretax price comes from the old price of a unit or a kilo. For a product in a bundle, it comes from its share over its quantity.

These fill in the details:
- A bundle's amount is shared out once for the whole line, and not once for each bundle.
- No price may be over a trillion pesos. So an invoice is set aside if a bundle's share for a fraction of a kilo comes to more than that for a whole one.
- With `--join`, prices aren't chosen with joining in mind, so lines that had one old price stay apart if their new prices differ by a centavo. A discount that fell on neither of two rows doesn't keep them apart.
- A quantity with over three decimals, or that isn't above zero, makes the invoice unreadable, and the reason gives its line counting from 0, as in `"lines[1].quantity"`. Other reasons count an invoice's lines from 1.
- When an amount is shared out, odd centavos go to the largest remainders, and in a tie to the earlier line.
- A discount's `only` list is matched against the code on the old line. Listing a product doesn't cover that product inside a bundle.
- Codes are compared exactly, including case and spaces. An unknown code in an `only` list sets the invoice aside. If a discount is also too large, the reason gives whichever fault is met first, in the last order that was tried.
- A line that was paid for never becomes free, however large the allowed adjustment is. One that discounts used up is treated as a free case.
- When tax is rounded per invoice, a line's total is what the new system would charge for that line alone. That's what the allowed adjustment limits.
- Invoices that share an id are all set aside, since only a clerk can tell which is right. A run knows nothing of earlier runs.
- On a line that can't be read, an id in digits counts as it's written, with any minus sign, and one such as `12.0` or `1e3` counts by its value. A text runs to the next quote that isn't escaped, so a line that starts `{"id":"A-{"id":"B-2"` counts under both `A-{` and `B-2`, and is listed under `A-{`. A byte that isn't UTF-8 is read as �.
- The reason for an unreadable invoice gives only the first fault that's found, and no line of the file, which is in the `input_line` column. An unknown field's name is cut short after 100 bytes, and has � for each ASCII control character. A near miss gets a hint ("Did you mean discounts?").
- Blank lines in the invoices file are skipped. A file with no invoices gives files with only headings, and exit code 0.
