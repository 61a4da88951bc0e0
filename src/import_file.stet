// The rows of import.csv, which the new system reads.
import csv
import decimal
import time
import ./formulas
import ./layout
import ./money { Measure, Money, Quantity, UnitPrice, quantity_text }
import ./new_system { Line, Rate, Rates, Rounding }
import ./old_system { Invoice }

pub data Row {
  invoice: Text,
  date: time.Date,
  customer: Text,
  invoice_total: Money,
  line: Int,
  sku: Text,
  quantity: Text,
  unit_price: Text,
  discount: Money,
  ieps_rate: Rate,
  iva_rate: Rate,
}

pub Row is csv.Csv

// The quantity that the new system reads from a row, or 0 if it can't read one.
pub spec fn Row.measure(self) -> Measure { Measure.units(money.thousandths_in(@quantity) else 0) }

// The line that the new system reads from a row. If it can't read the quantity or the price, the
// price comes out negative.
pub spec fn Row.as_line(self, rounding: Rounding) -> Line {
  opaque
  rates = Rates { iva: @iva_rate, ieps: @ieps_rate }
  quantity = Quantity.of(@measure()) else return Line { quantity: 1, unit_price: -1, rates }
  steps = decimal.read(@unit_price, rounding.price_decimals) else -1
  Line {
    quantity,
    unit_price: UnitPrice.units(steps.checked_mul(formulas.price_step(rounding)) else -1),
    discount: @discount,
    rates,
  }
}

pub spec fn Row.is_headed_as(self, invoice: Invoice) -> Bool {
  @invoice == invoice.id
    and @date == invoice.date
    and @customer == invoice.customer
    and @invoice_total == invoice.total
}

pub spec fn units(imported: [Row], sku: Text) -> Int {
  imported.sum(row => if row.sku == sku { row.measure().units } else { 0 })
}

pub fn rows(invoice: Invoice, laid_out: [layout.Row], rounding: Rounding) -> List<Row> {
  // The new system reads back just the lines that were checked, each under its own product.
  claim result.map(row => row.as_line(rounding)) == laid_out.map(row => row.line)
  claim result.map(row => row.sku) == laid_out.map(row => row.sku)
  claim every at, row in result { row.line == at + 1 and row.is_headed_as(invoice) }
  claim every sku: Text { units(result, sku) == layout.units(laid_out, sku) }

  var found = List<Row>()
  for at, held in laid_out {
    line = held.line
    row = Row {
      invoice: invoice.id,
      date: invoice.date,
      customer: invoice.customer,
      invoice_total: invoice.total,
      line: at + 1,
      sku: held.sku,
      quantity: quantity_text(line.quantity),
      unit_price: price_text(line.unit_price, rounding),
      discount: line.discount,
      ieps_rate: line.rates.ieps,
      iva_rate: line.rates.iva,
    }

    prove row.as_line(rounding) == line
    found.push(row)
  }

  found
}

// Writes a price with just the decimals that the new system takes.
pub fn price_text(price: UnitPrice, rounding: Rounding) -> Text {
  require price % rounding.price_step() == 0
  claim decimal.read(result, rounding.price_decimals) is some(steps)
    and steps * formulas.price_step(rounding) == price.units

  decimal.text(price.units / rounding.price_step().units, rounding.price_decimals)
}
