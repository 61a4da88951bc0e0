# netlines

netlines moves a Mexican distributor's invoices from an old billing system to a new one. The old invoices
have prices that include tax, mixed bundles, free cases and discounts at the bottom. The new system takes
only pretax unit prices and line discounts, and works out the taxes and the total for itself, so just
taking the tax out of each price would often change the total.

netlines finds lines for which the new system gets what the customer paid, to the centavo. It gives clerks
a file to import and an account of every centavo that it moved. An invoice that it can't match is set
aside, with the reason.

## A first run

Build the program, and give it a file of invoices, a file of rules and a new folder for the results.
The rules hold the tax rates, the products, the rounding and how far a price may be adjusted.

    $ stet build
    $ tmp/main example/invoices.jsonl --rules example/rules.json --out tmp/results
    2 accepted, 1 set aside

The second of those three invoices is for a soap at 99.00, which includes 16% IVA, and a bag of rice at
30.00, which has no tax:

    $ sed -n 2p example/invoices.jsonl
    {"id":"A-1002","date":"2026-11-03","customer":"Tienda Lupita","lines":[{"sku":"JABON","quantity":1,"price":99.00},{"sku":"ARROZ","quantity":1,"price":30.00}],"total":129.00}

It becomes these two rows:

    $ grep -e ^invoice -e A-1002 tmp/results/import.csv
    invoice,date,customer,invoice_total,line,sku,quantity,unit_price,discount,ieps_rate,iva_rate
    A-1002,2026-11-03,Tienda Lupita,129.00,1,JABON,1,85.34,0.00,0.000000,0.160000
    A-1002,2026-11-03,Tienda Lupita,129.00,2,ARROZ,1,30.01,0.00,0.000000,0.000000

No pretax price brings the soap to 99.00, since 85.34 comes to 98.99 and 85.35 to 99.01. So the rice takes
up the missing centavo, and the total is still 129.00. The `moved` column of account.csv shows -0.01 for
the soap and 0.01 for the rice.

### When an invoice is set aside

A clerk first reads the reason in set-aside.csv:

    $ tail -n 1 tmp/results/set-aside.csv
    3,A-1003,no prices within the allowed adjustment were found that come to 99.00

A-1003 has the same soap by itself, so no other line can take up the centavo. It has no mistake to correct,
and someone has to decide how to enter it by hand.

If the reason names a mistake, the clerk corrects the copy in set-aside.jsonl, and runs just that file
into another new folder. This invoice has a mistyped code:

    $ tmp/main example/mistyped.jsonl --rules example/rules.json --out tmp/mistyped
    0 accepted, 1 set aside
    $ tail -n 1 tmp/mistyped/set-aside.csv
    1,A-1004,jabon isn't a product or a bundle in the rules
    $ sed s/jabon/JABON/ tmp/mistyped/set-aside.jsonl > tmp/corrected.jsonl
    $ tmp/main tmp/corrected.jsonl --rules example/rules.json --out tmp/corrected
    1 accepted, 0 set aside

Don't run the whole of the original file again after importing it. A run knows nothing of earlier ones,
so it would give the accepted invoices a second time.

## The command

    tmp/main INVOICES --rules FILE --out FOLDER [--join]

With `--join`, an invoice's rows of one product and price [become one](#joining-rows), where they can.

The `--out` folder has to be new, and inside one that exists. A folder that's already there is refused
and left as it was, even if it's empty. To share the results with a group, name a new folder inside
that group's. The new folder gets all four of these files, or none:

| File | What's in it |
|-|-|
| import.csv | A row for each new line, or for those that were joined, to import as it is. |
| account.csv | A row for each product on each old line, which shows where its money went. |
| set-aside.csv | Why each invoice was set aside, and its line in the input. |
| set-aside.jsonl | Those invoices as they came, to correct and run again. |

The exit code is 0 if every invoice was accepted, 1 if some were set aside, 2 if the options or an
input file can't be used, and 3 if the results couldn't be saved. A bad `--out` is refused once the input
is read, before any invoice is converted. A folder that appears after that is refused at the end.

## The invoices

The file has one JSON object on each line, as in [example/invoices.jsonl](example/invoices.jsonl).
Give `-` to read standard input. Amounts are in pesos, include tax, and have up to two decimals. An
invoice may list up to a trillion pesos, and a line up to a trillion units.

| Field | Meaning |
|-|-|
| `id`, `date`, `customer` | Copied to the new invoice. The date is written as `2026-11-03`. |
| `lines` | Each has the `sku` of a product or a bundle, a `quantity` above zero and the `price` of a unit or a kilo, and may have its `amount`. A line with `"free": true` isn't charged. |
| `discounts` | Optional. Each has a `name` and an `amount`, and may have `only`, a list of the skus that it's for. |
| `total` | What the customer paid. It has to equal the charged lines less the discounts. |

A quantity may have as many decimals as its product permits, and bundles are sold whole. It's judged by
its value, so `2.0` is whole. One with more decimals is never rounded: the invoice is set aside.

A line's amount is its quantity times its price, rounded half up to the centavo, whatever the new
system's rounding is. If the line gives an `amount`, that's used instead, and has to be the same
product rounded down or up. On a free line, it's what the line would have cost.

An invoice with any other field is set aside. The reason names the field and its place, counting from
0, as in `"lines[1].gratis": isn't a known field`.

Invoices that share an id are all set aside. Ids count as the same if they differ only by spaces at
either end, or by the case of the letters A to Z, as `"A-1"`, `"A-1 "` and `"a-1"` do. Any other
difference keeps them apart, such as a space inside, a tab, a leading zero, or `ñ` for `Ñ`. Ids are
written as they came, and product codes are compared exactly.

On a line that can't be read, every `"id"`, in any capitals, with a colon and an undamaged text or whole
number after it, counts as an invoice's id, wherever it stands. That may set a good invoice aside. The
line is listed under the first such id. An id that is itself damaged can't be found, so it keeps nothing
out.

## The rules

The rules are one JSON object, as in [example/rules.json](example/rules.json).

| Field | Meaning |
|-|-|
| `rounding.mode` | `half_up`, `half_even`, `half_down`, `up` (or `ceiling`) or `down` (or `floor`). |
| `rounding.price_decimals` | How many decimals a unit price has, from 2 to 6. |
| `rounding.tax` | `per_line`, or `per_invoice` to tax the lines that have the same rates together. |
| `allowed.unit_price` | How far a unit price may be from the nearest pretax price. |
| `allowed.line_total` | How far a line's total, with tax, may be from what was paid for it. Each product in a bundle counts as a line, and a split line counts once. |
| `taxes` | Named pairs of rates: `iva`, and optionally `ieps`. Write 16% as `0.16`. |
| `products` | Each sku's `tax`. With `"discountable": false`, no discount at the bottom falls on it. `quantity_decimals` is from 0 to 3, and is 0 if it's left out. |
| `bundles` | Optional. For each product in a bundle, its `sku`, its `quantity`, which may have the decimals that the product permits, and the `price` of one by itself. |

The new system is taken to work like this, where `round` is to the centavo:

    net   = round(quantity × unit price) − discount
    IEPS  = round(net × IEPS rate)
    IVA   = round((net + IEPS) × IVA rate)
    total = net + IEPS + IVA

## How an invoice is converted

1. Each bundle's amount is shared among its products, by what they'd sell for by themselves.
2. Each discount in turn is shared among the lines that qualify, by what's left to pay on them. They're
   taken in the order listed. If one doesn't fit, they're all taken afresh, narrowest first: that's by
   what their qualifying lines come to, with tax and before any discount, and in a tie as listed. A line
   qualifies unless it's marked free, it's a line of 0.00, its product isn't discountable, or the
   discount's `only` list leaves it out.
3. Tax is taken out of each price and discount. The price is the old one for a unit or a kilo, or in a
   bundle, the product's share over its quantity. A free case keeps its price, and is discounted in
   full. A line of 0.00 that isn't marked free gets no discount, and takes the nearest allowed price
   that leaves it at nothing. If there's none, the invoice is set aside, and the clerk can mark it free.
4. Nearby prices are tried, on the line as it is and split in two or three. Of the combinations that
   give the old total, the one with the fewest splits is taken, then the fewest centavos moved, and
   then the nearest prices.

A line is split only by whole units. Every part is at least 1, and the fraction stays together on one
of them, so 12.5 may become 5 and 7.5, and a line under 2 is never split. In the results, a quantity is
written plainly: 0.125, 2.5, 3.

If a discount doesn't fit in the second order either, the invoice is set aside, and the reason has the
figures from that order. No other order is tried, so discounts whose lines only partly overlap may be
refused though some other sharing would fit. If they fit as listed, that stands, even if no prices are
then found.

Some totals can't be reached at all, as A-1003 shows. The search is also bounded, so it could miss an
unusual match. Whatever the rules allow:
- It moves a line by at most 0.50, and keeps the running total within about 5.00 of the old one.
- It splits a line in three at most. All but one of the parts are tried at the nearest price, and at
  the next ten amounts up and down that the allowed prices give. For a split in three, only the 125
  of those that change the least are tried, and on a line with a fraction, 125 more that hold it.
- The parts of a split line share its discount in proportion to their amounts.
- A line of over 50 units isn't divided in every possible way.
- A product in a bundle may come to at most a trillion pesos a kilo, as any other price may.

## Joining rows

With `--join`, rows of one invoice that have the same product and the same unit price become one row of
import.csv. Their quantities are added up, and so are their discounts. The joined row stands where the
first of them stood, the others keep their order, and they're numbered from 1 without gaps.

Rows are joined after the prices are found, so the same invoices are accepted, at the same prices, and
the account has the same rows and figures. Prices aren't chosen with joining in mind, so **lines with one
old price often get different new ones, and stay apart.** JABON 1 at 99.00, twice, becomes 85.34 and 85.35.

Rows of one product and new price also stay apart if:
- As one, their amount, IEPS or IVA would round to another centavo. Two rows of 1 at 85.34 with 16% IVA
  on each come to 197.98, but one row of 2 comes to 197.99.
- One is a free case, or was used up by discounts, and the other isn't, unless their price is 0.
- One has a discount that the other didn't qualify for. A line of 0.00 qualifies for none.
- Together they'd hold over a trillion units.

If all the rows of a product and price can't be one, they're joined in pairs until no two can be, which
may not give the fewest rows possible. That takes time in the square of the different rows that are
left: about two seconds for 5,000 of one product at one price.

## Reading the account

On each row of account.csv:

    listed − free − discount = paid
    paid + moved = new_total = net + ieps + iva

An invoice's `moved` column adds up to zero. The `note` gives the row's share of each discount, in the
order that they were spread, and the new lines that it became, by their numbers in import.csv. For a
joined row it gives this line's part, as in `new line 1 is shared and includes 2 at 100.00`. If rounding
tax per invoice changes the tax, that has a row of its own.

## Cells that get a `'`

In account.csv and set-aside.csv, a cell gets a `'` in front if a spreadsheet could run it as a formula.
That's one that starts with `=`, `@`, a tab or a line break, or with a `+` or `-` that doesn't just begin
a number or a phone number. The full-width forms of those signs count too. Inside a cell, such a sign gets
a `'` after a comma, a semicolon, a tab, a line break or an opening quote, where a spreadsheet might
start a new cell, even if it has one there already. import.csv has no marks, so a spreadsheet would
run an id or a customer in it that starts with `=`.

So the id `=1+1` is `'=1+1` in the clerks' two files. An id also gets a mark before `sep=` where a
spreadsheet might start a new cell inside it, as in `T;'sep=12`. One with a mark inside may get another in
front if it starts with `'` or `sep=`. Any other id, such as `E1234`, `00123` or `'A-1`, reads the same in
all three files. A spreadsheet may still show `00123` as 123, unless that column is opened as text.

A product code, a note or a reason also gets the mark if a spreadsheet would change it, as it would `007`,
`1E5` or `TRUE`, or if it starts with a `'` that could be taken for one.

## What's proved

The proofs cover every input, from the point where its JSON has been read to the rows that are handed to
the CSV writer. They hold for every run that finishes. The program could still stop on a fault of its
own, and then it saves nothing.

**These are proved:**
- Each line of the input that isn't blank is either imported once, whole and with its account, or set
  aside with one reason and handed back as it came. Nothing else is imported, and a repeated id never is.
- The recalculation and the removal of tax follow the formulas above, with the rates that the rules give.
- A line's amount is as described above. Unpacking bundles keeps every gram and every centavo.
- Discounts are spread in full, only on lines that qualify, and take no line below nothing. Each share of
  a bundle or a discount is in proportion, to within a centavo.
- Each row of the account shows its own line's amounts, and adds up.
- `--join` sets no invoice aside.
- The program writes only through a library call that saves a whole folder. It never lets that call
  replace one, and tries it before converting anything.

**These are checked on every invoice,** since neither the search for prices nor the choice of rows to join
is proved. It's proved that no invoice is accepted without passing, and a failure would stop the run.
- Its rows come to the old total, and hold the old quantity of each product in the permitted decimals.
  Its account comes to both totals, and `moved` adds up to zero.
- Prices and line totals are within the allowed adjustment, and lines are split only by whole units. A line
  costs nothing just when nothing was paid for it, though one part of a split line may cost nothing.
- A free case, or a line that discounts used up, is discounted in full. A line of 0.00 that isn't marked
  free has no discount. Any other has its own share without the tax, to within a centavo.
- A joined row is charged the same net amount, IEPS and IVA as its lines. If it holds a free case, or a
  line that discounts used up, it costs nothing. Any other row with a discount holds only goods that
  qualified for all of it.

**That a good invoice is accepted is proved only in part.** It's proved that other invoices can keep one out
only by sharing its id, and that its amounts and total are found wrong only if they are. If every two
discounts have either no qualifying line in common, or one's lines all among the other's, it's proved that
they're found too large only if the lines can't bear them, in whatever order they're listed.

**These are only tested:**
- The search finds a match if there's one within its bounds, and takes the best. It's compared with brute
  force on invoices of up to four lines, with up to 8 units on a line that's split in three, 50 on one
  that's split in two, and 200 otherwise.
- A line of 0.00, a code in an `only` list or a bundle's price per kilo is refused only when it should be.
- A whole quantity is converted alike, whether it's weighed or counted.
- The right spellings of an id count as the same, and the ids on a line that can't be read are found.
- Only `--join` turns joining on, it leaves no two rows that could be joined, and a note names the right row.
- Odd centavos go to the right lines, discounts are spread in just the order described, and a total is
  divided rightly into net, IEPS and IVA.
- A bad `--out` is found before converting, and an existing folder is left as it was.
- JSON is read rightly, and the CSV text, its marks, the saved files, the exit codes, and the words and
  figures in notes and reasons are as described.

`stet prove --list-claims` lists the exact claims. `stet test --scripts` runs the tests, including scripts
that audit the built program's files with arithmetic of their own.
