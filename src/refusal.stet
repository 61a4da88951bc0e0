// The reasons that an invoice is set aside, and how each is explained to a clerk.
import ./money { Money }

pub type Refusal =
  | unreadable(why: Text)
  | unknown_sku(sku: Text)
  | too_large
  | discount_too_large(name: Text, amount: Money, room: Money)

pub fn Refusal.explanation(self) -> Text {
  match self {
    :unreadable(why) => "it can't be read: {why}"
    :unknown_sku(sku) => "{sku} isn't a product or a bundle in the rules"
    :too_large => "it lists over a trillion pesos, or over a trillion units on one line"
    :discount_too_large(name, amount, room) =>
      "the discount {name} is {amount}, but only {room} is left on the lines that qualify"
  }
}
