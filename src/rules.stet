// Reads the rules file: how the new system rounds, what may be adjusted, and what is sold.
import json { Json }
import ./money { Amount, Quantity, QuantityDecimals, UnitPrice, max_pesos }
import ./new_system { Rates, Rounding }
import ./refusal

pub type PriceChange = UnitPrice where 0 <= it <= max_pesos

// The allowed adjustment. Each limit applies in both directions.
pub data Allowed {
  unit_price: PriceChange,  // from the nearest pretax price that the new system can hold
  line_total: Amount,       // from what was paid for the line, including tax
}

pub data Product {
  sku: Text,
  rates: Rates,
  is_discountable: Bool,
  quantity_decimals: QuantityDecimals = 0,
}

pub fn Product.permits(self, quantity: Quantity) -> Bool {
  money.fits_decimals(quantity, @quantity_decimals)
}

// Up to a trillion pesos, in thousandths of a centavo.
pub type Worth = Int where 0 <= it <= max_pesos * 100 * 1000

// One of the products that a code stands for. A bundle's price is shared out by `weight`.
pub data Part { product: Product, quantity: Quantity, weight: Worth }
  where product.permits(quantity)

pub type Parts = List<Part> where it.any(part => part.weight > 0)

// Whether these parts stand for a product by itself, and not for a bundle, even of one product.
pub fn is_loose(sku: Str, parts: [Part]) -> Bool {
  parts.size == 1 and parts[0].product.sku == sku and parts[0].quantity == 1
}

// Returns how many decimals a line's quantity may have. Bundles are sold whole.
pub fn decimals_for(sku: Str, parts: [Part]) -> QuantityDecimals {
  if is_loose(sku, parts) { parts[0].product.quantity_decimals } else { 0 }
}

pub data Rules {
  rounding: Rounding,
  allowed: Allowed,
  // What each code on an old invoice stands for. A plain product is its own only part.
  catalog: Map<Text, Parts>,
}

pub data InvalidRules { message: Text }

data RulesFile {
  rounding: Rounding,
  allowed: Allowed,
  taxes: Map<Text, Rates>,
  products: Map<Text, ProductEntry>,
  bundles: Map<Text, List<PartEntry>> = Map(),
}

data ProductEntry { tax: Text, discountable: Bool = true, quantity_decimals: QuantityDecimals = 0 }

// `price` is what one unit sells for by itself, including tax.
data PartEntry { sku: Text, quantity: Quantity, price: Amount }

RulesFile is Json

pub fn parse(source: [u8]) -> Rules {
  file = json.decode_strict<RulesFile>(source) catch e { fail InvalidRules { message: explain(e) } }
  Rules { rounding: file.rounding, allowed: file.allowed, catalog: file.catalog() }
}

// The library's own message leaves out the code of a product or a bundle, which the message for a
// fault in its quantities has to give.
fn explain(error: json.Error) -> Text {
  path = json.unquote("\"{error.path}\"") else error.path
  if path.ends_with(".quantity_decimals") or path.ends_with("].quantity") {
    return "\"{path}\": {error.reason}"
  }

  "{error}"
}

// Whether the product has the rates, decimals and right to discounts that the file gives this code.
spec fn RulesFile.describes(self, sku: Text, product: Product) -> Bool {
  @products.get(sku) is some(entry)
    and product.sku == sku
    and @taxes.get(entry.tax) == product.rates
    and product.is_discountable == entry.discountable
    and product.quantity_decimals == entry.quantity_decimals
}

// Whether these parts are what the file says that a code stands for.
spec fn RulesFile.lists(self, sku: Text, parts: [Part]) -> Bool {
  opaque
  if @products.has(sku) {
    return parts.size == 1 and parts[0].quantity == 1 and @describes(sku, parts[0].product)
  }

  entries = @bundles.get(sku) else return false
  @are_parts_of(entries, parts)
}

spec fn RulesFile.are_parts_of(self, entries: [PartEntry], parts: [Part]) -> Bool {
  parts.size == entries.size and every at, entry in entries {
    @describes(entry.sku, parts[at].product)
      and parts[at].quantity == entry.quantity
      and parts[at].weight == entry.price.units * entry.quantity.units
  }
}

fn RulesFile.catalog(self) -> Map<Text, Parts> {
  // The claims on quantities, rates and discounts all take the catalog's word.
  claim if succeeds {
    every sku, parts in result { @lists(sku, parts) }
  }

  claim if succeeds {
    every sku: Text { result.has(sku) == (@products.has(sku) or @bundles.has(sku)) }
  }

  // A bundle is never taken for a product, or a product for a bundle.
  claim if succeeds {
    every sku, parts in result { is_loose(sku, parts) == @products.has(sku) }
  }

  var catalog = Map<Text, Parts>()
  for sku, _ in @products {
    invariant every code, parts in catalog { @lists(code, parts) }
    invariant every code: Text {
      catalog.has(code) == (@products.has(code) and not _rest.has(code))
    }

    catalog[sku] = [Part { product: @product(sku), quantity: 1, weight: 1 }]
  }

  for sku, entries in @bundles {
    invariant every code, parts in catalog { @lists(code, parts) }
    invariant every code: Text {
      catalog.has(code) == (@products.has(code) or (@bundles.has(code) and not _rest.has(code)))
    }

    if catalog.has(sku) {
      fail InvalidRules { message: "{sku} is both a product and a bundle" }
    }

    catalog[sku] = Parts.of(@bundle_parts(sku, entries))
      else fail InvalidRules { message: "bundle {sku} needs a product with a price above 0" }
  }

  catalog
}

fn RulesFile.product(self, sku: Str) -> Product {
  entry = @products.get(sku)
    else fail InvalidRules { message: "{sku} is in a bundle, but isn't a product" }
  rates = @taxes.get(entry.tax)
    else fail InvalidRules { message: "product {sku} has the unknown tax {entry.tax}" }
  Product {
    sku,
    rates,
    is_discountable: entry.discountable,
    quantity_decimals: entry.quantity_decimals,
  }
}

fn RulesFile.bundle_parts(self, bundle: Str, entries: [PartEntry]) -> List<Part> {
  claim if succeeds { @are_parts_of(entries, result) }

  var parts = List<Part>()
  for entry in entries {
    weight = Worth.of(i128(entry.price.units) * entry.quantity.units)
      else fail InvalidRules { message: "a bundle holds over a trillion pesos of {entry.sku}" }
    product = @product(entry.sku)
    if not product.permits(entry.quantity) {
      held = "bundle {bundle} holds {money.quantity_text(entry.quantity)} of {entry.sku}"
      fail InvalidRules {
        message: "{held}, which {refusal.decimals_rule(product.quantity_decimals)}",
      }
    }

    parts.push(Part { product, quantity: entry.quantity, weight })
  }

  parts
}
