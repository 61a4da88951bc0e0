test "a quantity is written with no trailing zeros or exponent" {
  quantities: List<Quantity> = [0.001, 0.125, 0.25, 2.5, 3, 100, 10.01, 1_000_000_000_000]
  expect quantities.map(quantity => quantity_text(quantity))
    == ["0.001", "0.125", "0.25", "2.5", "3", "100", "10.01", "1000000000000"]
}

test "a quantity fits just the decimals that its value needs" (
  quantity: Quantity,
  decimals: QuantityDecimals,
) {
  needed = quantity.text().without_trailing_zeros().cut('.').1?.size else 0
  expect fits_decimals(quantity, decimals) == (needed <= decimals)
}
