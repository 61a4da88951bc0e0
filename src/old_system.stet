// An invoice as the old system printed it. Every amount includes tax.
import json { Json }
import time
import ./money { Amount, Quantity }
import ./refusal { Refusal }

pub type Name = Text where not it.is_blank(), "can't be blank"
pub type Lines = List<Line> where not it.is_empty(), "can't be empty"

pub data Invoice {
  id: Name,
  date: time.Date,
  customer: Name,
  lines: Lines,
  discounts: List<Discount> = [],
  total: Amount,  // what the customer paid
}

// `sku` is the code of a product or a bundle. A free line shows a price, but isn't charged.
pub data Line { sku: Text, quantity: Quantity, price: Amount, free: Bool = false }

// A discount at the bottom. `only` limits it to the products and bundles with those codes.
pub data Discount { name: Name, amount: Amount, only: List<Text>? = none }

Invoice is Json

pub fn parse(source: [u8]) -> Invoice {
  json.decode_strict<Invoice>(source) catch e { fail Refusal.unreadable("{e}") }
}
