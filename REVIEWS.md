# Reviews

## 2027-01-08, after `--join`

One bug, in reading damaged lines. No accepted invoice had a wrong total, quantity or discount.
The cases below use example/rules.json.

### Bug: a damaged line hides an invoice's id, so a repeated id is imported

The first invoice is cut short, and a whole one follows on its line, as when a file that was cut short
is joined to the next:

    {"id":"A-1","date":"2026-11-03",{"id":"B-2","date":"2026-11-03","customer":"Lupita","lines":[{"sku":"JABON","quantity":1,"price":116.00}],"total":116.00}
    {"id":"B-2","date":"2026-11-03","customer":"Lupita","lines":[{"sku":"JABON","quantity":1,"price":116.00}],"total":116.00}

- **Right answer:** `0 accepted, 2 set aside`, with line 2 set aside for its id. NOTES.md says that a
  line that can't be read counts "under every invoice `id` that can still be made out on it", and B-2
  is there undamaged. That's what happens if A-1 is whole.
- **What it did:** `1 accepted, 1 set aside`. B-2 is imported, and set-aside.csv names only A-1. I
  broke the set-aside line in two and ran it again, as a clerk would, and B-2 was imported a second
  time with no warning. It missed B-2 at all 120 places where I cut a whole A-1.

A stray quote before the id does the same. Here line 2 is imported, and line 1 is set aside with no id.
If the id comes before the quote, both are set aside, as they should be.

    {"customer":"Tubos 3" SA","date":"2026-11-03","id":"B-2","lines":[{"sku":"JABON","quantity":1,"price":116.00}],"total":116.00}
    {"customer":"Tubos 3\" SA","date":"2026-11-03","id":"B-2","lines":[{"sku":"JABON","quantity":1,"price":116.00}],"total":116.00}

### For the owner to decide

These gaps are named in README.md or NOTES.md, so they aren't bugs, but each could hurt a user.

1. **`--join` leaves most taxed repeats as they are.** I rang one product up twice at one price (1 to 5
   units each, 5.00 to 200.00), on 1,000 invoices for each product. JABON became one row on 200, PAPAS
   on 188 and CERVEZA on 68. Customers will still ask whether they were charged twice.
   - About 600 of each 1,000 got different new prices, as prices aren't chosen with joining in mind.
     With six decimals, JABON 1 at 99.00 twice gives rows at 85.344828 and 85.345000, though one row
     of 2 at 85.344828 comes to the same 198.00. README.md's "Joining rows" doesn't warn of this.
   - The rest kept two rows at one price, since one row would round differently. JABON 1 at 11.00
     twice gives 1 at 9.48 twice.
2. **Free cases and discounts keep rows apart** (an open question in NOTES.md). JABON 2 at 116.00 with
   a discount `only` for JABON, and a CANASTA, still show JABON twice at 100.00. So do paid and free
   JABON.
3. **Discounts that partly overlap can set a good invoice aside.** With JABON, VASOS and ARROZ at 116.00
   each, 174.00 off the first two and 174.00 off the last two is refused, though it fits if VASOS takes
   58.00 of each.
4. **Some totals can't be reached, and the clerk has nothing to correct.** With tax rounded per invoice,
   135 of the JABON invoices in 1 were set aside, and 344 of the CERVEZA ones. Per line, none were.
5. **import.csv passes on an id or a customer such as `=1+1`,** which a spreadsheet would run.

### What else I tried, and found right

- 54,000 made-up invoices under 900 sets of rules, with and without `--join`, audited with exact
  arithmetic of my own: totals, quantities, the account's taxes and notes, the order of rows, that no
  two rows were left that could be joined, and lines of 0.00. They had every rounding mode, bundles,
  weights, free cases, discounts that use a line up, and sizes up to and over the limits. No run crashed.
- 18,000 of them without `--join`, against the build from before the ticket. Only invoices with a line
  of 0.00 differed.
- 4,800 one-line invoices of up to 300 units or kilos, against brute force for one or two new lines. No
  match was missed.
- Odd names and numbers, repeated fields, byte-order marks, other encodings and line endings, and faulty
  rules. Pipes, links, an `--out` that's in use, and four runs at once into one folder.
- 100,000 invoices took 22 s with `--join`, and one of 5,000 weighed lines took 0.3 s.

## 2027-01-08, a second look

The code is as it was for the review above, so that bug is still open. I found one more, in saving the
results, and none in the conversion. The cases below use example/rules.json.

### Bug: an empty `--out` folder loses its group, so the wrong people can read the results

Here the folder is made for one group alone, `staff`, and is run into by its owner, whose own group is
another. README.md allows an empty folder.

    $ mkdir -m 2770 results && chgrp staff results
    $ tmp/main example/invoices.jsonl --rules example/rules.json --out results
    2 accepted, 1 set aside
    $ stat -c '%a %G %n' results results/import.csv
    750 root results
    644 root results/import.csv

- **Right answer:** the folder is still `2770 staff`, or else the run is refused with exit code 3. Saving
  files in a folder shouldn't change who may open it, and these hold customers' names and prices.
- **What it did:** it gave the folder to the runner's own group (`root` here), with no warning. By those
  modes the clerks in `staff` are locked out, and that other group, which had no access, can read every
  file. With umask 007 it can change import.csv too. I read the modes, and didn't try as another user.
- The folder isn't the same one afterwards. After `--out "$PWD"` in an empty folder, `ls` shows nothing
  until you enter it again. A new folder inside a `2770 staff` one is right, and so is a private `700` one.

### For the owner to decide

These add to the five above.

6. **Tax rounded per line also leaves some everyday sales with no match.** The gap in 4 isn't only per
   invoice: a line under 2 can't be split, so alone on an invoice it often can't be imported. For one
   unit at each whole price from 1.00 to 1,000.00, 138 JABON, 74 PAPAS and 344 CERVEZA invoices were set
   aside. So were 132 of 1,000 with under a kilo of CROQUETAS, such as 0.25 at 28.00.
7. **Ids that differ by a space or a capital are all imported.** One sale as `"A-1"`, `"A-1 "` and
   `"a-1"` is imported three times, as NOTES.md says, with no warning. An unreadable copy doesn't keep
   its twin out either, if it has `"ID"` for `"id"` or is wrapped in `{"invoice": …}`.
8. **An `--out` that's in use is reported only after all the work.** With 300,000 invoices, that was 65 s
   before "it already exists".
9. **Dates aren't checked for sense.** `0000-01-01` and `0026-11-03` are imported as they are.

### What else I tried, and found right

- 8,241 invoices of up to four lines, against a model of my own, with two-decimal prices and every
  rounding mode. They had bundles, weights, free cases and up to three discounts, and 103 needed the second
  order. Every share and odd centavo agreed, as did which were accepted. Each match had the fewest
  splits, then the fewest centavos moved, then the nearest prices.
- 150,000 one-line invoices of 51 to a million units or kilos, with and without a discount, taxed per
  line. None was set aside.
- 6,000 invoices under 128 sets of rules. A wider `allowed.unit_price` never set aside one that a narrower
  one accepted.
- Speed under 1,344 sets of rules and kinds of line, with IEPS up to 160%. The slowest took about 11 ms a
  line. With `--join`, 300,000 invoices took 70 s and 1 GB, one of 100,000 lines took 8 s, and one with
  1,000 lines and 1,000 discounts took 0.5 s.
- A save that hit a limit on file size, or was interrupted or killed. No `--out` folder appeared, and the
  next run cleared the hidden one that a signal leaves behind.
- Dates and amounts in other forms, nulls, a JSON array, very deep nesting, formulas in the clerks' files,
  closed standard input, faulty options, and long or non-UTF-8 paths.
- A paid part of a split line got a price of 0.00 only where the old price was 0.03 or less.
