// The rows of import.csv, which the new system reads.
import csv
import time
import ./entry { Entry }
import ./money { Fraction, Money, UnitPrice }
import ./new_system { Rounding }
import ./old_system { Invoice }

pub data Row {
  invoice: Text,
  date: time.Date,
  customer: Text,
  invoice_total: Money,
  line: Int,
  sku: Text,
  quantity: Int,
  unit_price: Text,
  discount: Money,
  ieps_rate: Fraction,
  iva_rate: Fraction,
}

pub Row is csv.Csv

pub fn rows(invoice: Invoice, entries: [Entry], rounding: Rounding) -> List<Row> {
  var found = List<Row>()
  for entry in entries {
    for line in entry.lines {
      found.push(Row {
        invoice: invoice.id,
        date: invoice.date,
        customer: invoice.customer,
        invoice_total: invoice.total,
        line: found.size + 1,
        sku: entry.item.product.sku,
        quantity: line.quantity,
        unit_price: price_text(line.unit_price, rounding),
        discount: line.discount,
        ieps_rate: line.rates.ieps,
        iva_rate: line.rates.iva,
      })
    }
  }

  found
}

// Writes a price with just the decimals that the new system takes.
pub fn price_text(price: UnitPrice, rounding: Rounding) -> Text {
  require price % rounding.price_step() == 0

  text = price.text()
  text[..text.size - (6 - rounding.price_decimals)]
}
