{
  "rounding": {"mode": "half_up", "price_decimals": 2, "tax": "per_line"},
  "allowed": {"unit_price": 0.02, "line_total": 0.05},
  "taxes": {
    "general": {"iva": 0.16},
    "food": {"iva": 0},
    "snack": {"iva": 0, "ieps": 0.08},
    "beer": {"iva": 0.16, "ieps": 0.265}
  },
  "products": {
    "JABON": {"tax": "general"},
    "VASOS": {"tax": "general"},
    "ARROZ": {"tax": "food"},
    "PAPAS": {"tax": "snack"},
    "CERVEZA": {"tax": "beer", "discountable": false},
    "QUESO": {"tax": "food", "quantity_decimals": 3},
    "CROQUETAS": {"tax": "general", "quantity_decimals": 3},
    "DULCES": {"tax": "snack", "quantity_decimals": 2}
  },
  "bundles": {
    "FIESTA": [
      {"sku": "CERVEZA", "quantity": 12, "price": 20.00},
      {"sku": "PAPAS", "quantity": 3, "price": 40.00},
      {"sku": "VASOS", "quantity": 1, "price": 40.00}
    ],
    "CANASTA": [
      {"sku": "QUESO", "quantity": 0.5, "price": 180.00},
      {"sku": "DULCES", "quantity": 0.25, "price": 120.00},
      {"sku": "JABON", "quantity": 1, "price": 116.00}
    ]
  }
}
