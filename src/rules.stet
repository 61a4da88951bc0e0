// Reads the rules file: how the new system rounds, what may be adjusted, and what is sold.
import json { Json }
import ./money { Amount, Quantity, UnitPrice }
import ./new_system { Rates, Rounding }

pub type PriceChange = UnitPrice where 0 <= it <= 1_000_000_000_000

// The allowed adjustment. Each limit applies in both directions.
pub data Allowed {
  unit_price: PriceChange,  // from the nearest pretax price that the new system can hold
  line_total: Amount,       // from what was paid for the line, including tax
}

pub data Product { sku: Text, rates: Rates, is_discountable: Bool }

// One of the products that a code stands for. A bundle's price is shared out by `weight`.
pub data Part { product: Product, quantity: Quantity, weight: Size }

pub type Parts = List<Part> where it.any(part => part.weight > 0)

pub data Rules {
  rounding: Rounding,
  allowed: Allowed,
  // What each code on an old invoice stands for. A plain product is its own only part.
  catalog: Map<Text, Parts>,
}

pub data InvalidRules { message: Text }

data RulesFile {
  rounding: Rounding,
  allowed: Allowed,
  taxes: Map<Text, Rates>,
  products: Map<Text, ProductEntry>,
  bundles: Map<Text, List<PartEntry>> = Map(),
}

data ProductEntry { tax: Text, discountable: Bool = true }

// `price` is what one unit sells for by itself, including tax.
data PartEntry { sku: Text, quantity: Quantity, price: Amount }

RulesFile is Json

pub fn parse(source: [u8]) -> Rules {
  file = json.decode_strict<RulesFile>(source) catch e { fail InvalidRules { message: "{e}" } }
  var catalog = Map<Text, Parts>()
  for sku, _ in file.products {
    catalog[sku] = [Part { product: file.product(sku), quantity: 1, weight: 1 }]
  }

  for sku, entries in file.bundles {
    if catalog.has(sku) {
      fail InvalidRules { message: "{sku} is both a product and a bundle" }
    }

    catalog[sku] = Parts.of(entries.map(entry => file.bundle_part(entry)))
      else fail InvalidRules { message: "bundle {sku} needs a product with a price above 0" }
  }

  Rules { rounding: file.rounding, allowed: file.allowed, catalog }
}

fn RulesFile.product(self, sku: Str) -> Product {
  entry = @products.get(sku)
    else fail InvalidRules { message: "{sku} is in a bundle, but isn't a product" }
  rates = @taxes.get(entry.tax)
    else fail InvalidRules { message: "product {sku} has the unknown tax {entry.tax}" }
  Product { sku, rates, is_discountable: entry.discountable }
}

fn RulesFile.bundle_part(self, entry: PartEntry) -> Part {
  worth = money.times(entry.price, entry.quantity)
    else fail InvalidRules { message: "a bundle holds over a trillion pesos of {entry.sku}" }
  Part { product: @product(entry.sku), quantity: entry.quantity, weight: worth.units }
}
