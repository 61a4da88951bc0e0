const sample = `{"id":"A-1","date":"2026-11-03","customer":"Lupita","total":20.50,"lines":[{"sku":"JABON","quantity":2,"price":10.25}]}`

test "an invoice is read exactly" {
  invoice = parse(sample)
  expect invoice.lines == [Line { sku: "JABON", quantity: 2, price: 10.25, free: false }]
  expect invoice.total == 20.50 and invoice.discounts.is_empty()
}

test "nothing is rounded, guessed or skipped" {
  (before, after) = each(
    ("10.25", "10.255"),
    ("10.25", "-10.25"),
    (":2,", ":0,"),
    (":2,", ":-2,"),
    (":2,", ":2.5,"),
    (":2,", `:2,"fre":true,`),
    (":2,", `:2,"quantity":3,`),
    ("A-1", " "),
    ("11-03", "11-31"),
    (`{"sku":"JABON","quantity":2,"price":10.25}`, ""),
  )
  expect parse(sample.replace(before, after)) fails :unreadable(_)
}
