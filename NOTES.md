# Notes

## Open questions
None.

## Rules that must always hold
1. When the new system recalculates an accepted invoice, it gets what the customer paid, to the centavo.
2. The customer gets just as much of each product as before, to the gram, counting bundles and free cases. No row has more decimals than its product permits.
3. A discount is given in full, falls only on lines that qualified for it, and never takes a line below nothing. A line of 0.00 that isn't marked free gets no discount.
4. Discounts that fit in the order listed are spread in that order. If every two of them have either no qualifying line in common, or one's lines all among the other's, that order never decides whether they fit.
5. No price or line moves by more than the allowed adjustment. What was free stays free, and what was paid for never becomes free. An invoice that can't be matched that way is set aside.
6. A line is split only by whole units: every part is at least 1, and the fraction stays together on one part. A whole quantity is treated alike, whether its product is weighed or counted.
7. The account explains every centavo: what one line gains, others lose.
8. No invoice is lost or imported twice by a run. Each is either imported whole or set aside with a reason, and none is imported if another line of the file shows the same id, however damaged the rest of that line is.
9. `--join` never joins rows of different invoices, products or prices, and changes neither which invoices are accepted nor the account's figures.
10. A run never replaces an existing folder, or changes who may open it.

## Other rules
Neither SPEC.md nor README.md gives these.

Reading invoices:
- Blank lines are skipped, but count in `input_line`. A byte-order mark and CR LF are allowed. A file with no invoices gives CSV files with only headings, and exit code 0.
- A quantity may have an exponent or be in quotes.
- Returns, withholdings and IEPS by the liter aren't supported. The rules can only give a tax as a rate.
- On a line that can't be read, an id in digits counts as it's written, with any minus sign, and one such as `12.0` or `1e3` counts by its value. A text runs to the next quote that isn't escaped, so a line that starts `{"id":"A-{"id":"B-2"` counts under both `A-{` and `B-2`, and is listed under `A-{`. A byte that isn't UTF-8 is read as �.

Converting:
- Free lines count toward the trillion pesos that an invoice may list.
- A bundle's amount is shared out once for the whole line, and not once for each bundle.
- When an amount is shared out, odd centavos go to the largest remainders, and in a tie to the earlier line.
- A discount's `only` list is matched against the code on the old line. Listing a product doesn't cover that product inside a bundle. An unknown code in the list sets the invoice aside.
- A free case is discounted in full even if its product isn't discountable. A line that discounts used up is treated as a free case.
- When tax is rounded per invoice, a line's total is what the new system would charge for that line alone. That's what the allowed adjustment limits.
- With `--join`, rows that would round differently as one stay apart, even if another join would make up for it. A discount that fell on neither of two rows doesn't keep them apart.

Reasons:
- The reason for an unreadable invoice gives only the first fault that's found, and no line of the file, which is in the `input_line` column. An unknown field's name is cut short after 100 bytes, and has � for each ASCII control character. A near miss gets a hint ("Did you mean discounts?").
- A quantity with over three decimals, or that isn't above zero, makes the invoice unreadable, and the reason gives its line counting from 0, as in `"lines[1].quantity"`. Other reasons count an invoice's lines from 1.
- If an `only` list has an unknown code and a discount is also too large, the reason gives whichever fault is met first, in the last order that was tried.
