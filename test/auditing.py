"""Audits an accepted invoice's rows with exact arithmetic that shares nothing with the program."""
import decimal
import itertools
import re
from collections import Counter
from decimal import Decimal

from made_up import BUNDLES, CENTAVO, PRODUCTS, TAXES, line_amount, smallest_quantity


def charge(rows, rounding):
    """Returns what the new system charges for these rows, as net, IEPS and IVA."""
    def to_centavo(amount):
        return amount.quantize(CENTAVO, "ROUND_" + rounding["mode"].upper())

    nets = Counter()
    for row in rows:
        pool = row["line"] if rounding["tax"] == "per_line" else None
        amount = to_centavo(Decimal(row["quantity"]) * Decimal(row["unit_price"]))
        assert 0 <= Decimal(row["discount"]) <= amount, row
        nets[pool, row["ieps_rate"], row["iva_rate"]] += amount - Decimal(row["discount"])

    charged = Counter()
    for (_, ieps_rate, iva_rate), net in nets.items():
        ieps = to_centavo(net * Decimal(ieps_rate))
        charged.update(net=net, ieps=ieps, iva=to_centavo((net + ieps) * Decimal(iva_rate)))
    return charged


def audit_charge(rows, entries, rules):
    """Checks the account's net, IEPS and IVA for these rows, and returns their total."""
    charged = charge(rows, rules["rounding"])
    for column, expected in charged.items():
        assert sum(Decimal(entry[column]) for entry in entries) == expected, (column, entries)
    return sum(charged.values())


def audit_quantities(quantity, rows, entry):
    texts = [row["quantity"] for row in rows]
    assert re.findall(r"new line \d+ is (\S+)", entry["note"]) == texts, entry
    for text in [*texts, entry["quantity"]]:
        assert text == format(Decimal(text).normalize(), "f"), entry

    parts = [Decimal(text) for text in texts]
    assert sum(parts) == Decimal(entry["quantity"]) == quantity, rows
    assert all(part % smallest_quantity(entry["sku"]) == 0 for part in parts), rows
    assert sum(part % 1 != 0 for part in parts) <= 1, rows
    assert len(parts) == 1 or (len(parts) <= 3 and min(parts) >= 1), rows


def audit_product(invoice, line, part, rows, entry, rules):
    """Checks the new lines and the account's entry for one product on one old line."""
    quantity = line["quantity"] * part["quantity"]
    audit_quantities(quantity, rows, entry)
    tax = TAXES[PRODUCTS[part["sku"]]["tax"]]
    step = Decimal(10) ** -rules["rounding"]["price_decimals"]
    factor = (1 + tax["ieps"]) * (1 + tax["iva"])
    if line["sku"] in BUNDLES:
        exact = Decimal(entry["listed"]) / (quantity * factor)
    else:
        exact = line["price"] / factor
        assert Decimal(entry["listed"]) == line_amount(line), entry
    nearest = exact.quantize(step, decimal.ROUND_HALF_UP)
    qualifies = part["sku"] != "beer" and line_amount(line) > 0 and any(
        line["sku"] in discount["only"] for discount in invoice["discounts"])
    for row in rows:
        assert row["sku"] == part["sku"], row
        assert {name: Decimal(row[name + "_rate"]) for name in tax} == tax, row
        assert Decimal(row["unit_price"]) % step == 0, row
        assert abs(Decimal(row["unit_price"]) - nearest) <= rules["allowed"]["unit_price"], row
        assert qualifies or line["free"] or row["discount"] == "0.00", row

    total = audit_charge(rows, [entry], rules)
    assert total == 0 or not (line["free"] or line_amount(line) == 0), rows
    assert total == Decimal(entry["paid"]) + Decimal(entry["moved"]), entry
    assert abs(Decimal(entry["moved"])) <= rules["allowed"]["line_total"], entry


def audit(invoice, rows, account, rules):
    assert audit_charge(rows, account, rules) == invoice["total"], invoice
    discounted = sum(discount["amount"] for discount in invoice["discounts"])
    sums = {"paid": invoice["total"], "discount": discounted, "moved": 0}
    for column, expected in sums.items():
        assert sum(Decimal(entry[column]) for entry in account) == expected, (column, invoice)

    rows_left, entries = iter(rows), iter(account)
    for line in invoice["lines"]:
        for part in BUNDLES.get(line["sku"], [{"sku": line["sku"], "quantity": 1}]):
            entry = next(entries)
            own_rows = list(itertools.islice(rows_left, entry["note"].count("new line")))
            audit_product(invoice, line, part, own_rows, entry, rules)
    assert not list(rows_left), invoice
