# netlines

Converts old invoices, with their tax-inclusive prices, bundles, free cases and discounts at the
bottom, into lines with pretax unit prices and line discounts. When the new system recalculates a
converted invoice, it gets what the customer paid, to the centavo. An invoice that can't be matched
is set aside.

    $ stet build
    $ tmp/main example/invoices.jsonl --rules example/rules.json --out tmp/results
    2 accepted, 1 set aside

With `--join`, an invoice's rows of one product and price [become one](#joining-rows), where they can.

The `--out` folder has to be new, and inside one that exists. A folder that's already there is refused
and left as it was, even if it's empty. To share the results with a group, name a new folder inside
that group's. The new folder gets all four of these files, or none:

| File | What's in it |
|-|-|
| import.csv | A row for each new line, or for those that were joined, to import as it is. |
| account.csv | A row for each product on each old line, which shows where its money went. |
| set-aside.csv | Why each invoice was set aside, and its line in the input. |
| set-aside.jsonl | Those invoices as they came, to correct and run again. |

The exit code is 0 if every invoice was accepted, 1 if some were set aside, 2 if the options or an
input file can't be used, and 3 if the results couldn't be saved. A bad `--out` is refused once the input
is read, before any invoice is converted. A folder that appears after that is refused at the end.

## The invoices

The file has one JSON object on each line, as in [example/invoices.jsonl](example/invoices.jsonl).
Give `-` to read standard input. Amounts are in pesos, include tax, and have up to two decimals. An
invoice may list up to a trillion pesos, and a line up to a trillion units.

| Field | Meaning |
|-|-|
| `id`, `date`, `customer` | Copied to the new invoice. The date is written as `2026-11-03`. |
| `lines` | Each has the `sku` of a product or a bundle, a `quantity` above zero and the `price` of a unit or a kilo, and may have its `amount`. A line with `"free": true` isn't charged. |
| `discounts` | Optional. Each has a `name` and an `amount`, and may have `only`, a list of the skus that it's for. |
| `total` | What the customer paid. It has to equal the charged lines less the discounts. |

A quantity may have as many decimals as its product permits, and bundles are sold whole. It's judged by
its value, so `2.0` is whole. One with more decimals is never rounded: the invoice is set aside.

A line's amount is its quantity times its price, rounded half up to the centavo, whatever the new
system's rounding is. If the line gives an `amount`, that's used instead, and has to be the same
product rounded down or up. On a free line, it's what the line would have cost.

An invoice with any other field is set aside. The reason names the field and its place, counting from
0, as in `"lines[1].gratis": isn't a known field`.

Invoices that share an id are all set aside. Ids count as the same if they differ only by spaces at
either end, or by the case of the letters A to Z, as `"A-1"`, `"A-1 "` and `"a-1"` do. Any other
difference keeps them apart, such as a space inside, a tab, a leading zero, or `ñ` for `Ñ`. Ids are
written as they came, and product codes are compared exactly.

On a line that can't be read, every `"id"`, in any capitals, with a colon and an undamaged text or whole
number after it, counts as an invoice's id, wherever it stands. That may set a good invoice aside. The
line is listed under the first such id. An id that is itself damaged can't be found, so it keeps nothing
out.

## The rules

See [example/rules.json](example/rules.json).

| Field | Meaning |
|-|-|
| `rounding.mode` | `half_up`, `half_even`, `half_down`, `up` (or `ceiling`) or `down` (or `floor`). |
| `rounding.price_decimals` | How many decimals a unit price has, from 2 to 6. |
| `rounding.tax` | `per_line`, or `per_invoice` to tax the lines that have the same rates together. |
| `allowed.unit_price` | How far a unit price may be from the nearest pretax price. |
| `allowed.line_total` | How far a line's total, with tax, may be from what was paid for it. Each product in a bundle counts as a line, and a split line counts once. |
| `taxes` | Named pairs of rates: `iva`, and optionally `ieps`. Write 16% as `0.16`. |
| `products` | Each sku's `tax`. With `"discountable": false`, no discount at the bottom falls on it. `quantity_decimals` is from 0 to 3, and is 0 if it's left out. |
| `bundles` | Optional. For each product in a bundle, its `sku`, its `quantity`, which may have the decimals that the product permits, and the `price` of one by itself. |

The new system is taken to work like this, where `round` is to the centavo:

    net   = round(quantity × unit price) − discount
    IEPS  = round(net × IEPS rate)
    IVA   = round((net + IEPS) × IVA rate)
    total = net + IEPS + IVA

## How an invoice is converted

1. Each bundle's amount is shared among its products, by what they'd sell for by themselves.
2. Each discount in turn is shared among the lines that qualify, by what's left to pay on them. They're
   taken in the order listed. If one doesn't fit, they're all taken afresh, narrowest first: that's by
   what their qualifying lines come to, with tax and before any discount, and in a tie as listed. A line
   qualifies unless it's marked free, it's a line of 0.00, its product isn't discountable, or the
   discount's `only` list leaves it out.
3. Tax is taken out of each price and discount. The price is the old one for a unit or a kilo, or in a
   bundle, the product's share over its quantity. A free case keeps its price, and is discounted in
   full. A line of 0.00 that isn't marked free gets no discount, and takes the nearest allowed price
   that leaves it at nothing. If there's none, the invoice is set aside, and the clerk can mark it free.
4. Nearby prices are tried, on the line as it is and split in two or three. Of the combinations that
   give the old total, the one with the fewest splits is taken, then the fewest centavos moved, and
   then the nearest prices.

A line is split only by whole units. Every part is at least 1, and the fraction stays together on one
of them, so 12.5 may become 5 and 7.5, and a line under 2 is never split. In the results, a quantity is
written plainly: 0.125, 2.5, 3.

If a discount doesn't fit in the second order either, the invoice is set aside, and the reason has the
figures from that order. No other order is tried, so discounts whose lines only partly overlap may be
refused though some other sharing would fit. If they fit as listed, that stands, even if no prices are
then found.

Some totals can't be reached at all. One unit at 99.00 with 16% IVA is set aside, since 85.34 comes to
98.99 and 85.35 to 99.01. The search is also bounded, so it could miss an unusual match. Whatever the
rules allow:
- It moves a line by at most 0.50, and keeps the running total within about 5.00 of the old one.
- It splits a line in three at most. All but one of the parts are tried at the nearest price, and at
  the next ten amounts up and down that the allowed prices give. For a split in three, only the 125
  of those that change the least are tried, and on a line with a fraction, 125 more that hold it.
- The parts of a split line share its discount in proportion to their amounts.
- A line of over 50 units isn't divided in every possible way.
- A product in a bundle may come to at most a trillion pesos a kilo, as any other price may.

## Joining rows

With `--join`, rows of one invoice that have the same product and the same unit price become one row of
import.csv. Their quantities are added up, and so are their discounts. The joined row stands where the
first of them stood, the others keep their order, and they're numbered from 1 without gaps.

Rows are joined after the prices are found, so the same invoices are accepted, at the same prices, and
the account has the same rows and figures. Prices aren't chosen with joining in mind, so **lines with one
old price often get different new ones, and stay apart.** JABON 1 at 99.00, twice, becomes 85.34 and 85.35.

Rows of one product and new price also stay apart if:
- As one, their amount, IEPS or IVA would round to another centavo. Two rows of 1 at 85.34 with 16% IVA
  on each come to 197.98, but one row of 2 comes to 197.99.
- One is a free case, or was used up by discounts, and the other isn't, unless their price is 0.
- One has a discount that the other didn't qualify for. A line of 0.00 qualifies for none.
- Together they'd hold over a trillion units.

If all the rows of a product and price can't be one, they're joined in pairs until no two can be, which
may not give the fewest rows possible. That takes time in the square of the different rows that are
left: about two seconds for 5,000 of one product at one price.

## Reading the account

On each row of account.csv:

    listed − free − discount = paid
    paid + moved = new_total = net + ieps + iva

An invoice's `moved` column adds up to zero. The `note` gives the row's share of each discount, in the
order that they were spread, and the new lines that it became, by their numbers in import.csv. For a
joined row it gives this line's part, as in `new line 1 is shared and includes 2 at 100.00`. If rounding
tax per invoice changes the tax, that has a row of its own.

## Cells that get a `'`

In account.csv and set-aside.csv, a cell gets a `'` in front if a spreadsheet could run it as a formula.
That's one that starts with `=`, `@`, a tab or a line break, or with a `+` or `-` that doesn't just begin
a number or a phone number. The full-width forms of those signs count too. Inside a cell, such a sign gets
a `'` after a comma, a semicolon, a tab, a line break or an opening quote, where a spreadsheet might
start a new cell, even if it has one there already. import.csv has no marks.

So the id `=1+1` is `'=1+1` in the clerks' two files. An id also gets a mark before `sep=` where a
spreadsheet might start a new cell inside it, as in `T;'sep=12`. One with a mark inside may get another in
front if it starts with `'` or `sep=`. Any other id, such as `E1234`, `00123` or `'A-1`, reads the same in
all three files. A spreadsheet may still show `00123` as 123, unless that column is opened as text.

A product code, a note or a reason also gets the mark if a spreadsheet would change it,
as it would `007`, `1E5` or `TRUE`, or if it starts with a `'` that could be taken for one.

## What's proved

The proofs run from an invoice and the rules, once their JSON is read, to the rows that are handed to
the CSV writer. They hold for every run that finishes. They don't rule out that the program stops on a
fault of its own, and then it saves nothing.

**Proved for every input:**
- Each line of the input that isn't blank ends up in exactly one place. Either it's imported once,
  whole and with its account, or it's set aside with one reason and handed back as it came. Nothing
  else is imported, and a repeated id never is, in any of its spellings. Which spellings count as the
  same, and finding the ids on a line that can't be read, are only tested.
  (src/records.stet, src/batch.stet)
- The recalculation and the removal of tax follow the formulas above, in every rounding mode, per line
  and per invoice. src/formulas.stet states them apart from the code. (src/new_system.stet)
- Each product and bundle has the rates, decimals, contents and right to discounts that the rules give
  it. (src/rules.stet)
- A line's amount is the one that it gives, or else its quantity times its price, rounded half up. A
  line is refused if that amount is a centavo or more off, or its quantity has too many decimals.
- Unpacking bundles keeps each product's quantity to the gram, and every centavo that was listed.
  (src/items.stet)
- Discounts are spread in full, only on lines that qualify, and take no line below nothing, in
  either order. The second order is used only if the first doesn't fit. (src/discounts.stet)
- Each line's share of a bundle or a discount is in proportion, to within a centavo.
- The rows to import hold just the lines that passed the checks below, under the right product and
  invoice, and each quantity and price reads back exactly from its text. (src/import_file.stet)
- Each of those lines is on one row, and a row's quantity and discount are the sums of its lines'.
  (src/layout.stet)
- `--join` sets no invoice aside, and with joining off, no lines are joined. That only the option turns
  it on is only tested. (src/accepted.stet)
- Each row of the account shows its own line's amounts in the right columns, and adds up.
  (src/account.stet)
- A run writes only through the library's call that saves a whole folder, and never lets it replace one,
  empty or not. That the call then leaves an existing folder as it was is only tested. (src/main.stet)
- No invoice is converted until that call has been tried. That trying it finds a bad `--out` is only
  tested. (src/main.stet)

**Checked on every invoice,** since neither the search for prices nor the choice of rows to join is
proved. If a check failed, the whole run would stop.

It's proved that no invoice is accepted unless its new lines pass these checks (src/conversion.stet):
- Recalculating the new lines gives the old total.
- Splitting a line keeps its quantity, and leaves no part under 1 and at most one with a fraction. No
  line has more decimals than its product permits.
- A line's discount is its own share without the tax, to within a centavo. A free case, or a line that
  discounts used up, is discounted in full instead. A line of 0.00 that isn't marked free has none.
- Prices and line totals are within the allowed adjustment. A line costs nothing just when nothing was
  paid for it, though one part of a split line may cost nothing.

Each row of the import is checked too (src/layout.stet):
- Its lines all have its product and price, and it stands where the first of them stood.
- It's charged the same net amount, IEPS and IVA as its lines.
- If it holds a free case, or a line that discounts used up, it costs nothing. Any other row with a
  discount holds only goods that qualified for all of it.

From those checks, this is proved of each accepted invoice, joined or not (src/accepted.stet):
- Its rows, as the new system reads them, come to the old total.
- They hold the old quantity of each product, in the decimals that it permits.
- A row has a discount only if some old line of that product was marked free, or was over 0.00 and
  qualified for one.
- Its account comes to both totals, and `moved` adds up to zero.

**That a good invoice is accepted is proved only in part.**
- It's proved that other invoices can keep one out only by sharing its id, that unpacking refuses only
  an unknown code, too many decimals, a wrong amount or a size over the limits, and that a total is
  found wrong only if it is.
- With tax rounded per line, it's proved that the step that combines prices overlooks no combination of
  those that it's given, within the 5.00 bound.
- If every two discounts have either no qualifying line in common, or one's lines all among the other's,
  it's proved that the order listed never decides whether they fit. One is then found too large only
  if some discount, with the others that lie within its lines, is more than those lines come to.
- That the codes in a discount's `only` list are refused only if they're unknown is only tested, and
  so is the limit on a bundle's price per kilo.
- Finding prices and handing them to that step are only tested. So are combining them when tax is
  rounded per invoice, and taking the best match. src/search.tests compares whole invoices with brute
  force, within the bounds above. They have up to four lines, and up to 8 units on a line that's split
  in three, 50 on one that's split in two, and 200 otherwise, both counted and weighed.
- That a line of 0.00 is refused only if no allowed price leaves it at nothing is only tested.
- That a whole quantity of a weighed product is converted as a counted one is, is only tested.

**Also only tested:**
- That `--join` leaves no two rows that could be joined, and that a note names the right row.
- Who gets an odd centavo, the exact order in which discounts are spread, including ties, and the
  figures given for one that's too large.
- That the recalculation divides its total rightly into net, IEPS and IVA, and that the account's row
  for rounding does.
- The wording of notes and reasons, and that a quantity has no trailing zeros.
- Reading JSON, turning rows into CSV, which cells get a `'`, saving the files, and the exit codes.

test/recalculate.py and test/join.py audit the built program's files with arithmetic of their own.
