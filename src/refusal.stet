// The reasons that an invoice is set aside, and how each is explained to a clerk.
import ./money { Money, Quantity, QuantityDecimals, quantity_text }

pub type Refusal =
  | unreadable(why: Text)
  | repeated_id
  | unknown_sku(sku: Text)
  | too_large
  | too_many_decimals(old_line: Size, sku: Text, quantity: Quantity, permitted: QuantityDecimals)
  | wrong_amount(old_line: Size, printed: Money, low: Money, high: Money)
  | too_dear(old_line: Size, sku: Text)
  | discount_too_large(name: Text, amount: Money, room: Money)
  | wrong_total(stated: Money, owed: Money)
  | no_price(old_line: Size, sku: Text, paid: Money, reach: Money)
  | not_at_nothing(old_line: Size, sku: Text)
  | no_match(total: Money)

pub fn Refusal.explanation(self) -> Text {
  match self {
    :unreadable(why) => "it can't be read: {why}"
    :repeated_id => "another invoice in the file has the same id"
    :unknown_sku(sku) => "{sku} isn't a product or a bundle in the rules"
    :too_large => "it lists over a trillion pesos, or over a trillion units on one line"
    :too_many_decimals(old_line, sku, quantity, permitted) =>
      "the quantity on line {old_line + 1} is {quantity_text(quantity)}, but {sku} "
        + decimals_rule(permitted)
    :wrong_amount(
      old_line, printed, low, high,
    ) => "the amount on line {old_line + 1} is {printed}, but its quantity times its price is "
      + if low == high { "{low}" } else { "{low} or {high}" }
    :too_dear(old_line, sku) =>
      "{sku} in the bundle on line {old_line + 1} comes to a price of over a trillion pesos"
    :discount_too_large(name, amount, room) =>
      "the discount {name} is {amount}, but only {room} is left on the lines that qualify"
    :wrong_total(stated, owed) =>
      "its total is {stated}, but its lines less its discounts come to {owed}"
    :no_price(old_line, sku, paid, reach) =>
      "no allowed price was found that brings {sku} on line {old_line + 1} "
        + "within {reach} of {paid}"
    :not_at_nothing(old_line, sku) => "{sku} on line {old_line + 1} is 0.00 and isn't marked free, "
      + "but no allowed price leaves it at nothing"
    :no_match(total) => "no prices within the allowed adjustment were found that come to {total}"
  }
}

pub fn decimals_rule(permitted: QuantityDecimals) -> Text {
  if permitted == 0 { return "is only sold whole" }
  "may have at most {permitted.with_noun("decimal", "decimals")}"
}
