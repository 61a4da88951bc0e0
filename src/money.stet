// The numbers that invoices are made of. All of them are exact.
import decimal

pub type Money = Decimal(2)
pub type UnitPrice = Decimal(6)
pub type Fraction = Decimal(6)

// A count of pieces, or a weight in kilos to the gram.
pub type Measure = Decimal(3)
pub type QuantityDecimals = Int where 0 <= it <= 3

// How many of a UnitPrice's smallest units make a centavo.
pub const units_per_centavo = 10_000

// A UnitPrice times a Measure is a whole number of billionths of a peso.
pub const billionths_per_centavo = 10_000_000

// A UnitPrice can't hold ten trillion pesos, so input is limited to one trillion. That leaves room
// for the search to try higher prices.
pub const max_pesos = 1_000_000_000_000
pub type Amount = Money where 0 <= it <= max_pesos

// A line may hold up to a trillion pieces or kilos.
const max_quantity = 1_000_000_000_000
pub type Quantity = Measure where 0 < it <= max_quantity

// Returns the price times the quantity before it's rounded, in billionths of a peso.
pub fn exact_amount(price: UnitPrice, quantity: Measure) -> i128 {
  i128(price.units) * quantity.units
}

// The library's own is only for an Int.
pub fn ceil_div(amount: i128, divisor: i128) -> i128 { -(-amount).floor_div(divisor) }

pub fn is_whole(quantity: Measure) -> Bool { quantity % 1 == 0 }

// Whether the quantity's value needs at most this many decimals.
pub fn fits_decimals(quantity: Measure, decimals: QuantityDecimals) -> Bool {
  claim result == (quantity.units * 10.pow(decimals) % 1000 == 0)

  match decimals {
    0 => quantity % 1 == 0
    1 => quantity % 0.1 == 0
    2 => quantity % 0.01 == 0
    else => true
  }
}

// What a number with up to three decimals says, in thousandths.
pub spec fn thousandths_in(text: Str) -> Int? {
  opaque
  places = if text.find('.') is some(point) { text.size - point - 1 } else { 0 }
  digits = try decimal.read(text, places)
  match places {
    0 => digits.checked_mul(1000)
    1 => digits.checked_mul(100)
    2 => digits.checked_mul(10)
    3 => digits
    else => none
  }
}

// Writes a quantity plainly, as in 0.125, 2.5 or 3.
pub fn quantity_text(quantity: Quantity) -> Text {
  claim thousandths_in(result) == quantity.units

  if is_whole(quantity) { return decimal.text(quantity.units / 1000, 0) }
  if fits_decimals(quantity, 1) { return decimal.text(quantity.units / 100, 1) }
  if fits_decimals(quantity, 2) { return decimal.text(quantity.units / 10, 2) }
  decimal.text(quantity.units, 3)
}

// Whether `share` is less than a centavo from `amount * weight / whole`.
pub spec fn is_in_proportion(share: Int, amount: Int, weight: Int, whole: Int) -> Bool {
  (share * whole - amount * weight).abs() < whole
}
