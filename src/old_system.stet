// An invoice as the old system printed it. Every amount includes tax.
import json { Json }
import time
import ./formulas
import ./money { Amount, Quantity }
import ./refusal { Refusal }

pub type Name = Text where not it.is_blank(), "can't be blank"
pub type Lines = List<Line> where not it.is_empty(), "can't be empty"

pub data Invoice {
  id: Name,
  date: time.Date,
  customer: Name,
  lines: Lines,
  discounts: List<Discount> = [],
  total: Amount,  // what the customer paid
}

// `sku` is the code of a product or a bundle. A free line shows a price, but isn't charged.
pub data Line {
  sku: Text,
  quantity: Quantity,
  price: Amount,
  amount: Amount? = none,  // as it was printed, since some scales didn't round half up
  free: Bool = false,
}

// The line's amount, or on a free line what it would have cost.
pub spec fn Line.centavos(self) -> Int {
  opaque

  claim result >= 0

  if @amount is some(printed) { return printed.units }
  formulas.rounded(@price.units * @quantity.units, 1000, :half_up)
}

// Whether its amount is less than a centavo from its quantity times its price.
pub spec fn Line.has_fair_amount(self) -> Bool {
  (@centavos() * 1000 - @price.units * @quantity.units).abs() < 1000
}

// A discount at the bottom. `only` limits it to the products and bundles with those codes.
pub data Discount { name: Name, amount: Amount, only: List<Text>? = none }

Invoice is Json

pub fn parse(source: [u8]) -> Invoice {
  json.decode_strict<Invoice>(source) catch e { fail Refusal.unreadable(explain(e)) }
}

const control_chars = ascii_set_where(c => c is 0..=0x1f | 0x7f)

// The library's reason for an unknown field counts lines from the start of the invoice, and not of
// the file, so only its hint is kept. Nothing but its words tells that error from the others.
fn explain(error: json.Error) -> Text {
  reason = "{error.reason}"
  (_, some(hint)) = reason.cut_text(" isn't allowed here") else return error.public_message()

  // The path has the name with its JSON escapes, and a very long one may be cut inside an escape.
  path = json.unquote("\"{error.path}\"") else error.path
  "\"{path.split_in(control_chars).join("\u{fffd}")}\": isn't a known field{hint}"
}
