# Reviews

## 2027-01-08, after `--join`

One bug, in reading damaged lines. No accepted invoice had a wrong total, quantity or discount.
The cases below use example/rules.json.

### Bug: a damaged line hides an invoice's id, so a repeated id is imported

The first invoice is cut short, and a whole one follows on its line, as when a file that was cut short
is joined to the next:

    {"id":"A-1","date":"2026-11-03",{"id":"B-2","date":"2026-11-03","customer":"Lupita","lines":[{"sku":"JABON","quantity":1,"price":116.00}],"total":116.00}
    {"id":"B-2","date":"2026-11-03","customer":"Lupita","lines":[{"sku":"JABON","quantity":1,"price":116.00}],"total":116.00}

- **Right answer:** `0 accepted, 2 set aside`, with line 2 set aside for its id. NOTES.md says that a
  line that can't be read counts "under every invoice `id` that can still be made out on it", and B-2
  is there undamaged. That's what happens if A-1 is whole.
- **What it did:** `1 accepted, 1 set aside`. B-2 is imported, and set-aside.csv names only A-1. I
  broke the set-aside line in two and ran it again, as a clerk would, and B-2 was imported a second
  time with no warning. It missed B-2 at all 120 places where I cut a whole A-1.

A stray quote before the id does the same. Here line 2 is imported, and line 1 is set aside with no id.
If the id comes before the quote, both are set aside, as they should be.

    {"customer":"Tubos 3" SA","date":"2026-11-03","id":"B-2","lines":[{"sku":"JABON","quantity":1,"price":116.00}],"total":116.00}
    {"customer":"Tubos 3\" SA","date":"2026-11-03","id":"B-2","lines":[{"sku":"JABON","quantity":1,"price":116.00}],"total":116.00}

### For the owner to decide

These gaps are named in README.md or NOTES.md, so they aren't bugs, but each could hurt a user.

1. **`--join` leaves most taxed repeats as they are.** I rang one product up twice at one price (1 to 5
   units each, 5.00 to 200.00), on 1,000 invoices for each product. JABON became one row on 200, PAPAS
   on 188 and CERVEZA on 68. Customers will still ask whether they were charged twice.
   - About 600 of each 1,000 got different new prices, as prices aren't chosen with joining in mind.
     With six decimals, JABON 1 at 99.00 twice gives rows at 85.344828 and 85.345000, though one row
     of 2 at 85.344828 comes to the same 198.00. README.md's "Joining rows" doesn't warn of this.
   - The rest kept two rows at one price, since one row would round differently. JABON 1 at 11.00
     twice gives 1 at 9.48 twice.
2. **Free cases and discounts keep rows apart** (an open question in NOTES.md). JABON 2 at 116.00 with
   a discount `only` for JABON, and a CANASTA, still show JABON twice at 100.00. So do paid and free
   JABON.
3. **Discounts that partly overlap can set a good invoice aside.** With JABON, VASOS and ARROZ at 116.00
   each, 174.00 off the first two and 174.00 off the last two is refused, though it fits if VASOS takes
   58.00 of each.
4. **Some totals can't be reached, and the clerk has nothing to correct.** With tax rounded per invoice,
   135 of the JABON invoices in 1 were set aside, and 344 of the CERVEZA ones. Per line, none were.
5. **import.csv passes on an id or a customer such as `=1+1`,** which a spreadsheet would run.

### What else I tried, and found right

- 54,000 made-up invoices under 900 sets of rules, with and without `--join`, audited with exact
  arithmetic of my own: totals, quantities, the account's taxes and notes, the order of rows, that no
  two rows were left that could be joined, and lines of 0.00. They had every rounding mode, bundles,
  weights, free cases, discounts that use a line up, and sizes up to and over the limits. No run crashed.
- 18,000 of them without `--join`, against the build from before the ticket. Only invoices with a line
  of 0.00 differed.
- 4,800 one-line invoices of up to 300 units or kilos, against brute force for one or two new lines. No
  match was missed.
- Odd names and numbers, repeated fields, byte-order marks, other encodings and line endings, and faulty
  rules. Pipes, links, an `--out` that's in use, and four runs at once into one folder.
- 100,000 invoices took 22 s with `--join`, and one of 5,000 weighed lines took 0.3 s.
