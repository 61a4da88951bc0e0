"""Rules and invoices for the scripts to convert. Each script gets the same ones on every run."""
import decimal
import random
from decimal import Decimal

decimal.getcontext().prec = 60
CENTAVO = Decimal("0.01")
TAXES = {
    "general": {"iva": Decimal("0.16"), "ieps": 0},
    "border": {"iva": Decimal("0.08"), "ieps": 0},
    "food": {"iva": 0, "ieps": 0},
    "snack": {"iva": 0, "ieps": Decimal("0.08")},
    "beer": {"iva": Decimal("0.16"), "ieps": Decimal("0.265")},
}
PRODUCTS = {name: {"tax": name, "discountable": name != "beer"} for name in TAXES}
PRODUCTS |= {
    "cheese": {"tax": "food", "quantity_decimals": 3},
    "kibble": {"tax": "general", "quantity_decimals": 3},
    "sweets": {"tax": "snack", "quantity_decimals": 2},
}
BUNDLES = {
    "party": [
        {"sku": "beer", "quantity": 12, "price": 20},
        {"sku": "snack", "quantity": 3, "price": 41},
        {"sku": "general", "quantity": 1, "price": 37},
    ],
    "basket": [
        {"sku": "cheese", "quantity": Decimal("0.375"), "price": Decimal("189.97")},
        {"sku": "sweets", "quantity": Decimal("0.25"), "price": 120},
        {"sku": "general", "quantity": 1, "price": 37},
    ],
}
COUNTED = [*TAXES, "party"]
SKUS = [*PRODUCTS, *BUNDLES]
TAX_ROUNDINGS = ["per_line", "per_invoice"]
rng = random.Random(1)


def smallest_quantity(sku):
    return Decimal(10) ** -PRODUCTS.get(sku, {}).get("quantity_decimals", 0)


def make_line(skus=COUNTED):
    line = {
        "sku": rng.choice(skus),
        "quantity": rng.choice([1, 2, 6, 12, 24, 100, rng.randint(1, 5000)]),
        "price": rng.randint(100, 50_000) * CENTAVO,
        "free": rng.random() < 0.1,
    }
    if smallest_quantity(line["sku"]) < 1:
        steps = rng.randint(1, rng.choice([5000, 500_000]))
        line["quantity"] = steps * smallest_quantity(line["sku"])
        if rng.random() < 0.3:
            exact = line["quantity"] * line["price"]
            line["amount"] = exact.quantize(CENTAVO, rng.choice(["ROUND_DOWN", "ROUND_UP"]))
    return line


def line_amount(line):
    return line.get("amount", (line["quantity"] * line["price"]).quantize(CENTAVO, "ROUND_HALF_UP"))


def charged_for(lines, skus):
    return sum(line_amount(line) for line in lines if line["sku"] in skus and not line["free"])


def make_invoice(number, lines, skus=COUNTED):
    only = rng.sample(skus, 4)
    amount = (charged_for(lines, set(only) - {"beer"}) * Decimal("0.05")).quantize(CENTAVO)
    return {
        "id": f"A{number}", "date": "2026-11-03", "customer": "Peña", "lines": lines,
        "discounts": [{"name": "volume", "amount": amount, "only": only}],
        "total": charged_for(lines, SKUS) - amount,
    }


def make_rules(mode="half_up", decimals=2, tax="per_line", price="0.02", line="0.05"):
    return {
        "rounding": {"mode": mode, "price_decimals": decimals, "tax": tax},
        "allowed": {"unit_price": Decimal(price), "line_total": Decimal(line)},
        "taxes": TAXES, "products": PRODUCTS, "bundles": BUNDLES,
    }


def rules_for_each_rounding(tax):
    return [make_rules(mode, decimals, tax)
            for mode in ["half_up", "half_even", "half_down", "up", "down"]
            for decimals in [2, 4, 6]]
