// The numbers that invoices are made of. All of them are exact.

pub type Money = Decimal(2)
pub type UnitPrice = Decimal(6)
pub type Fraction = Decimal(6)

// How many of a UnitPrice's smallest units make a centavo.
pub const units_per_centavo = 10_000

// A UnitPrice can't hold ten trillion pesos, so input is limited to one trillion. That leaves room
// for the search to try higher prices.
pub type Amount = Money where 0 <= it <= 1_000_000_000_000
pub type Quantity = Int where 1 <= it <= 1_000_000_000_000

// Returns none if the product is too large for an Amount.
pub fn times(price: Amount, quantity: Quantity) -> Amount? {
  Amount.of(Money.units(try price.units.checked_mul(quantity)))
}

// Whether `share` is less than a centavo from `amount * weight / whole`.
pub spec fn is_in_proportion(share: Int, amount: Int, weight: Int, whole: Int) -> Bool {
  (share * whole - amount * weight).abs() < whole
}
