#!/usr/bin/env python3
"""Runs $PROGRAM on made-up invoices, and audits its files with separate, exact arithmetic."""
import csv
import decimal
import itertools
import json
import os
import random
import re
import subprocess
from collections import Counter, defaultdict
from decimal import Decimal

decimal.getcontext().prec = 60
CENTAVO = Decimal("0.01")
TAXES = {
    "general": {"iva": Decimal("0.16"), "ieps": 0},
    "border": {"iva": Decimal("0.08"), "ieps": 0},
    "food": {"iva": 0, "ieps": 0},
    "snack": {"iva": 0, "ieps": Decimal("0.08")},
    "beer": {"iva": Decimal("0.16"), "ieps": Decimal("0.265")},
}
PRODUCTS = {name: {"tax": name, "discountable": name != "beer"} for name in TAXES}
PRODUCTS |= {
    "cheese": {"tax": "food", "quantity_decimals": 3},
    "kibble": {"tax": "general", "quantity_decimals": 3},
    "sweets": {"tax": "snack", "quantity_decimals": 2},
}
BUNDLES = {
    "party": [
        {"sku": "beer", "quantity": 12, "price": 20},
        {"sku": "snack", "quantity": 3, "price": 41},
        {"sku": "general", "quantity": 1, "price": 37},
    ],
    "basket": [
        {"sku": "cheese", "quantity": Decimal("0.375"), "price": Decimal("189.97")},
        {"sku": "sweets", "quantity": Decimal("0.25"), "price": 120},
        {"sku": "general", "quantity": 1, "price": 37},
    ],
}
COUNTED = [*TAXES, "party"]
SKUS = [*PRODUCTS, *BUNDLES]
rng = random.Random(1)
run_numbers = itertools.count()


def smallest_quantity(sku):
    return Decimal(10) ** -PRODUCTS.get(sku, {}).get("quantity_decimals", 0)


def make_line(skus=COUNTED):
    line = {
        "sku": rng.choice(skus),
        "quantity": rng.choice([1, 2, 6, 12, 24, 100, rng.randint(1, 5000)]),
        "price": rng.randint(100, 50_000) * CENTAVO,
        "free": rng.random() < 0.1,
    }
    if smallest_quantity(line["sku"]) < 1:
        steps = rng.randint(1, rng.choice([5000, 500_000]))
        line["quantity"] = steps * smallest_quantity(line["sku"])
        if rng.random() < 0.3:
            exact = line["quantity"] * line["price"]
            line["amount"] = exact.quantize(CENTAVO, rng.choice(["ROUND_DOWN", "ROUND_UP"]))
    return line


def amount_of(line):
    return line.get("amount", (line["quantity"] * line["price"]).quantize(CENTAVO, "ROUND_HALF_UP"))


def charged_for(lines, skus):
    return sum(amount_of(line) for line in lines if line["sku"] in skus and not line["free"])


def make_invoice(number, lines, skus=COUNTED):
    only = rng.sample(skus, 4)
    amount = (charged_for(lines, set(only) - {"beer"}) * Decimal("0.05")).quantize(CENTAVO)
    return {
        "id": f"A{number}", "date": "2026-11-03", "customer": "Peña", "lines": lines,
        "discounts": [{"name": "volume", "amount": amount, "only": only}],
        "total": charged_for(lines, SKUS) - amount,
    }


def make_rules(mode="half_up", decimals=2, tax="per_line", price="0.02", line="0.05"):
    return {
        "rounding": {"mode": mode, "price_decimals": decimals, "tax": tax},
        "allowed": {"unit_price": Decimal(price), "line_total": Decimal(line)},
        "taxes": TAXES, "products": PRODUCTS, "bundles": BUNDLES,
    }


def write_json_lines(path, values):
    with open(path, "w") as file:
        for value in values:
            # Python can't write a Decimal as a number, so take the quotes off afterward.
            print(re.sub(r'"([0-9.]+)"', r"\1", json.dumps(value, default=str)), file=file)


def rows_by_invoice(path):
    rows = defaultdict(list)
    with open(path, encoding="utf-8-sig", newline="") as file:
        for row in csv.DictReader(file):
            rows[row["invoice"]].append(row)
    return rows


def charge(rows, rounding):
    """Returns what the new system charges for these rows, as net, IEPS and IVA."""
    def to_centavo(amount):
        return amount.quantize(CENTAVO, "ROUND_" + rounding["mode"].upper())

    nets = Counter()
    for row in rows:
        pool = row["line"] if rounding["tax"] == "per_line" else None
        amount = to_centavo(Decimal(row["quantity"]) * Decimal(row["unit_price"]))
        assert 0 <= Decimal(row["discount"]) <= amount, row
        nets[pool, row["ieps_rate"], row["iva_rate"]] += amount - Decimal(row["discount"])

    charged = Counter()
    for (_, ieps_rate, iva_rate), net in nets.items():
        ieps = to_centavo(net * Decimal(ieps_rate))
        charged.update(net=net, ieps=ieps, iva=to_centavo((net + ieps) * Decimal(iva_rate)))
    return charged


def audit_charge(rows, entries, rules):
    """Checks the account's net, IEPS and IVA for these rows, and returns their total."""
    charged = charge(rows, rules["rounding"])
    for column, expected in charged.items():
        assert sum(Decimal(entry[column]) for entry in entries) == expected, (column, entries)
    return sum(charged.values())


def audit_quantities(quantity, rows, entry):
    texts = [row["quantity"] for row in rows]
    assert re.findall(r"new line \d+ is (\S+)", entry["note"]) == texts, entry
    for text in [*texts, entry["quantity"]]:
        assert text == format(Decimal(text).normalize(), "f"), entry

    parts = [Decimal(text) for text in texts]
    assert sum(parts) == Decimal(entry["quantity"]) == quantity, rows
    assert all(part % smallest_quantity(entry["sku"]) == 0 for part in parts), rows
    assert sum(part % 1 != 0 for part in parts) <= 1, rows
    assert len(parts) == 1 or (len(parts) <= 3 and min(parts) >= 1), rows


def audit_product(invoice, line, part, rows, entry, rules):
    """Checks the new lines and the account's entry for one product on one old line."""
    quantity = line["quantity"] * part["quantity"]
    audit_quantities(quantity, rows, entry)
    tax = TAXES[PRODUCTS[part["sku"]]["tax"]]
    step = Decimal(10) ** -rules["rounding"]["price_decimals"]
    factor = (1 + tax["ieps"]) * (1 + tax["iva"])
    if line["sku"] in BUNDLES:
        exact = Decimal(entry["listed"]) / (quantity * factor)
    else:
        exact = line["price"] / factor
        assert Decimal(entry["listed"]) == amount_of(line), entry
    nearest = exact.quantize(step, decimal.ROUND_HALF_UP)
    qualifies = part["sku"] != "beer" and amount_of(line) > 0 and any(
        line["sku"] in discount["only"] for discount in invoice["discounts"])
    for row in rows:
        assert row["sku"] == part["sku"], row
        assert {name: Decimal(row[name + "_rate"]) for name in tax} == tax, row
        assert Decimal(row["unit_price"]) % step == 0, row
        assert abs(Decimal(row["unit_price"]) - nearest) <= rules["allowed"]["unit_price"], row
        assert qualifies or line["free"] or row["discount"] == "0.00", row

    total = audit_charge(rows, [entry], rules)
    assert total == 0 or not (line["free"] or amount_of(line) == 0), rows
    assert total == Decimal(entry["paid"]) + Decimal(entry["moved"]), entry
    assert abs(Decimal(entry["moved"])) <= rules["allowed"]["line_total"], entry


def audit(invoice, rows, account, rules):
    assert audit_charge(rows, account, rules) == invoice["total"], invoice
    discounted = sum(discount["amount"] for discount in invoice["discounts"])
    sums = {"paid": invoice["total"], "discount": discounted, "moved": 0}
    for column, expected in sums.items():
        assert sum(Decimal(entry[column]) for entry in account) == expected, (column, invoice)

    rows_left, entries = iter(rows), iter(account)
    for line in invoice["lines"]:
        for part in BUNDLES.get(line["sku"], [{"sku": line["sku"], "quantity": 1}]):
            entry = next(entries)
            own_rows = list(itertools.islice(rows_left, entry["note"].count("new line")))
            audit_product(invoice, line, part, own_rows, entry, rules)
    assert not list(rows_left), invoice


def convert(invoices, rules, *options):
    """Returns the rows of the import, the account and the reasons, each by invoice."""
    write_json_lines("invoices.jsonl", invoices)
    write_json_lines("rules.json", [rules])
    out = f"out{next(run_numbers)}"
    command = [os.environ["PROGRAM"], "invoices.jsonl", "--rules", "rules.json", "--out", out]
    code = subprocess.run([*command, *options], stdout=subprocess.DEVNULL).returncode
    imported, account, set_aside = (
        rows_by_invoice(f"{out}/{name}.csv") for name in ["import", "account", "set-aside"])
    assert code == (1 if set_aside else 0), code
    assert sorted([*imported, *set_aside]) == sorted(invoice["id"] for invoice in invoices)
    return imported, account, set_aside


def convert_and_audit(invoices, rules):
    """Returns how many invoices were accepted."""
    imported, account, _ = convert(invoices, rules)
    for invoice in invoices:
        if invoice["id"] in imported:
            audit(invoice, imported[invoice["id"]], account[invoice["id"]], rules)
    return len(imported)


def test_ordinary_invoices(rules):
    invoices = [make_invoice(number, [make_line() for _ in range(rng.randint(1, 12))])
                for number in range(200)]
    accepted = convert_and_audit(invoices, rules)
    assert accepted >= 190, f"only {accepted} of 200 were accepted with {rules['rounding']}"


def test_weighed_invoices(rules):
    invoices = [make_invoice(number, [make_line(SKUS) for _ in range(rng.randint(1, 12))], SKUS)
                for number in range(200)]
    accepted = convert_and_audit(invoices, rules)
    assert accepted >= 190, f"only {accepted} of 200 were accepted with {rules['rounding']}"


def test_long_weighed_invoice(rules):
    invoice = make_invoice(1, [make_line(SKUS) for _ in range(5000)], SKUS)
    assert convert_and_audit([invoice], rules) == 1


def test_long_invoices(rules):
    # Equal lines all round the same way, so their errors pile up.
    same = {"sku": "general", "quantity": 1, "price": Decimal(99), "free": False}
    other = {**same, "sku": "food"}
    invoices = [make_invoice(1, [make_line() for _ in range(5000)]),
                make_invoice(2, [same] * 4999 + [other])]
    assert convert_and_audit(invoices, rules) == 2


def test_long_invoice_in_second_order(rules):
    # The last discount uses up its lines, so it fits only if it goes before the others.
    invoice = make_invoice(1, [make_line() for _ in range(5000)])
    general = [{"name": f"general {at}", "amount": 100, "only": SKUS} for at in range(50)]
    promo = {"name": "promo", "amount": charged_for(invoice["lines"], ["snack"]), "only": ["snack"]}
    invoice["discounts"] = [*general, promo]
    invoice["total"] = charged_for(invoice["lines"], SKUS) - 50 * 100 - promo["amount"]
    assert convert_and_audit([invoice], rules) == 1


if __name__ == "__main__":
    for tax in ["per_line", "per_invoice"]:
        for mode in ["half_up", "half_even", "half_down", "up", "down"]:
            for decimals in [2, 4, 6]:
                test_ordinary_invoices(make_rules(mode, decimals, tax))
        test_long_invoices(make_rules(tax=tax))
        test_long_invoice_in_second_order(make_rules(tax=tax))
    test_ordinary_invoices(make_rules(price="1000000000000", line="1000000000000"))

    for tax in ["per_line", "per_invoice"]:
        for mode in ["half_up", "half_even", "half_down", "up", "down"]:
            for decimals in [2, 4, 6]:
                test_weighed_invoices(make_rules(mode, decimals, tax))
        test_long_weighed_invoice(make_rules(tax=tax))
    test_weighed_invoices(make_rules(price="1000000000000", line="1000000000000"))
