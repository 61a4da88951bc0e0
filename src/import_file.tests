import ./accepted
import ./samples { example_rules, given, invoice_of, sold }

test "each new line is a numbered row" {
  rules = example_rules()
  invoice = invoice_of([sold(30, "JABON", 10), given(1, "CERVEZA", 146.74)])
  var writer = csv.Writer.for_programs(',')
  writer.write_header<Row>()
  for row in accepted.rows(invoice, rules).imported { writer.write_record(row) }

  text = writer.take_text()
  expect text.lines() == [
    "invoice,date,customer,invoice_total,line,sku,quantity,unit_price,discount,ieps_rate,iva_rate",
    "A-1,2026-11-03,Lupita,300.00,1,JABON,28,8.62,0.00,0.000000,0.160000",
    "A-1,2026-11-03,Lupita,300.00,2,JABON,2,8.63,0.00,0.000000,0.160000",
    "A-1,2026-11-03,Lupita,300.00,3,CERVEZA,1,100.00,100.00,0.265000,0.160000",
  ]
}

test "a price has as many decimals as the new system takes" {
  (price_decimals, text) = each((2, "8.60"), (4, "8.6000"), (6, "8.600000"))
  expect price_text(8.6, Rounding { mode: :half_up, price_decimals, tax: :per_line }) == text
}

// The proofs stop at the rows, so this covers the step from a row to its text.
test "a row reads back from the file, whatever its names hold" (row: Row) {
  odd = each("", `"a", b`, "a\r\nb", "=1+1", " 007 ")
  written = Row { ..row, invoice: odd + row.invoice, customer: row.customer + odd }
  var writer = csv.Writer.for_programs(',')
  writer.write_header<Row>()
  writer.write_record(written)
  expect csv.decode<Row>(writer.take_text(), ',') == [written]
}
