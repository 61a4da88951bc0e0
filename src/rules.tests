const example: [u8] = embed "../example/rules.json"

// Returns what's wrong with the example rules, after this change to their text.
fn problem_after(before: Str, after: Str) -> Text {
  _ = parse(example.replace(before, after)) catch e { return e.message }
  "nothing"
}

test "a product is its own only part" {
  beer = Product { sku: "CERVEZA", rates: Rates { iva: 0.16, ieps: 0.265 }, is_discountable: false }
  expect parse(example).catalog["CERVEZA"] == [Part { product: beer, quantity: 1, weight: 1 }]
}

test "a bundle's parts are weighted by what they'd sell for" {
  rules = parse(example)
  expect rules.catalog["FIESTA"].map(part => "{part.quantity} {part.product.sku} {part.weight}")
    == ["12.000 CERVEZA 24000000", "3.000 PAPAS 12000000", "1.000 VASOS 4000000"]
}

test "a bundle may hold a fraction, whose weight isn't rounded" {
  parts = parse(example.replace("0.5,", "0.125,").replace("180.00", "189.97")).catalog["CANASTA"]
  expect (parts[0].quantity, parts[0].weight) == (0.125, 2_374_625)
}

test "a product has from 0 to 3 decimals, and 0 if they're left out" {
  catalog = parse(example).catalog
  expect ["JABON", "DULCES", "QUESO"].map(sku => catalog[sku][0].product.quantity_decimals)
    == [0, 2, 3]

  other = each("4", "-1", "1.5", `"2"`, "null", "true", "1e30")
  expect problem_after(`"quantity_decimals": 2`, `"quantity_decimals": ` + other)
    .starts_with(`"products.DULCES.quantity_decimals": `)
}

test "a bundle whose quantity has too many decimals is named" {
  expect problem_after("0.25,", "0.2500,") == "nothing"
  expect problem_after("0.25,", "0.125,")
    == "bundle CANASTA holds 0.125 of DULCES, which may have at most 2 decimals"
  expect problem_after(`"FIESTA"`, `"A\u00d1O": [{"sku": "QUESO", "quantity": 0.0005}], "FIESTA"`)
    == `"bundles.AÑO[0].quantity": must have at most 3 digits after the point`
}

test "a mistake in the catalog is named" {
  expect problem_after(`"tax": "food"`, `"tax": "fod"`) == "product ARROZ has the unknown tax fod"
  expect problem_after("FIESTA", "ARROZ") == "ARROZ is both a product and a bundle"
  expect problem_after(`"sku": "PAPAS"`, `"sku": "FIESTA"`)
    == "FIESTA is in a bundle, but isn't a product"
  expect problem_after(`"FIESTA"`, `"EMPTY": [], "FIESTA"`)
    == "bundle EMPTY needs a product with a price above 0"
  expect problem_after(" 20.00", "1000000000000")
    == "a bundle holds over a trillion pesos of CERVEZA"
  expect problem_after(`"quantity": 3`, `"quantity": 1.5`)
    == "bundle FIESTA holds 1.5 of PAPAS, which is only sold whole"
}

test "a value that's out of range, misspelled or repeated is refused" {
  expect problem_after("0.08", "8") == `"taxes.*.ieps, line 7": must be 0 to 5`
  expect problem_after("0.05", "-0.05") == `"allowed.line_total": must be 0 to 1000000000000`
  expect problem_after("half_up", "nearest") == `"rounding.mode": isn't valid`
  expect problem_after("discountable", "discountible")
    == `"products.*": line 15: discountible isn't allowed here. Did you mean discountable?`
  expect problem_after("JABON", "ARROZ") == `"products.*, line 13": appears twice`
}
