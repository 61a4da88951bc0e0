#!/usr/bin/env python3
"""Audits what $PROGRAM gives with --join against what it gives for the same invoices without it."""
import itertools
import re
from collections import defaultdict, namedtuple
from decimal import Decimal

from auditing import audit, charge
from made_up import (
    SKUS, TAX_ROUNDINGS, make_invoice, make_rules, rng, rules_for_each_rounding, smallest_quantity)
from program import convert

# The basket's products have the prices that they have in it, so that their rows meet.
PRICES = {"basket": "138.24", "cheese": "189.97", "sweets": "120", "general": "37",
          "kibble": "4.50", "beer": "28.53"}

# A row of the import without --join, with its row of the account and its old line.
Part = namedtuple("Part", "row entry line")


def make_repeating_invoice(number, line_count, skus):
    lines = []
    for sku in rng.choices(skus, k=line_count):
        steps = rng.randint(1, rng.choice([3, 24 if smallest_quantity(sku) == 1 else 5000]))
        lines.append({"sku": sku, "quantity": steps * smallest_quantity(sku),
                      "price": Decimal(PRICES[sku]), "free": rng.random() < 0.1})
    return make_invoice(number, lines, SKUS)


def added_up(parts):
    return {column: sum(Decimal(part.row[column]) for part in parts)
            for column in ["quantity", "discount"]}


def is_free_case(part):
    return part.line["free"] or (part.entry["paid"] == "0.00" and part.entry["discount"] != "0.00")


def may_share_a_row(parts, invoice, rounding):
    if len({(part.row["sku"], part.row["unit_price"]) for part in parts}) > 1:
        return False
    if any(map(is_free_case, parts)):
        if not all(map(is_free_case, parts)):
            return False
    elif added_up(parts)["discount"] > 0:
        [discount] = invoice["discounts"]
        if not all(part.line["sku"] in discount["only"] and part.entry["listed"] != "0.00"
                   for part in parts):
            return False

    # Rounding can take the amount below the discount, which `charge` would refuse to work out.
    row = {**parts[0].row, **added_up(parts)}
    apart = [part.row for part in parts]
    amounts = [charge([{**each, "discount": 0} for each in rows], rounding)["net"]
               for rows in [[row], apart]]
    return amounts[0] == amounts[1] and charge([row], rounding) == charge(apart, rounding)


def audit_joined(invoice, rows, account, rows_apart, account_apart, rounding):
    assert sum(charge(rows, rounding).values()) == invoice["total"], invoice
    assert [{**entry, "note": ""} for entry in account] == [
        {**entry, "note": ""} for entry in account_apart], invoice

    mentions = [(number, bool(shared), entry) for entry in account
                for number, shared in re.findall(r"new line (\d+) is( shared)?", entry["note"])]
    held = defaultdict(list)
    for row, (number, _, entry) in zip(rows_apart, mentions, strict=True):
        held[number].append(Part(row, entry, invoice["lines"][int(entry["old_line"]) - 1]))
    assert list(held) == [row["line"] for row in rows] == [str(at + 1) for at in range(len(rows))]
    assert all(is_shared == (len(held[number]) > 1) for number, is_shared, _ in mentions), invoice

    for row, parts in zip(rows, held.values()):
        sums = added_up(parts)
        assert {column: Decimal(row[column]) for column in sums} == sums, row
        assert {**row, **sums} == {**parts[0].row, **sums, "line": row["line"]}, row
        assert may_share_a_row(parts, invoice, rounding), row

    # A long invoice has too many pairs to try them all.
    for one, other in itertools.islice(itertools.combinations(held.values(), 2), 1000):
        assert not may_share_a_row(one + other, invoice, rounding), (one, other)


def compare(invoices, rules):
    apart, account_apart, set_aside = convert(invoices, rules)
    joined, account, set_aside_joined = convert(invoices, rules, "--join")
    assert list(joined) == list(apart) and set_aside_joined == set_aside
    assert sum(map(len, joined.values())) < sum(map(len, apart.values()))
    for invoice in invoices:
        if (key := invoice["id"]) in apart:
            audit(invoice, apart[key], account_apart[key], rules)
            audit_joined(invoice, joined[key], account[key], apart[key], account_apart[key],
                         rules["rounding"])


for tax in TAX_ROUNDINGS:
    for rules in rules_for_each_rounding(tax):
        compare([make_repeating_invoice(number, rng.randint(2, 12), rng.sample(list(PRICES), 3))
                 for number in range(100)], rules)
    compare([make_repeating_invoice(1, 5000, list(PRICES))], make_rules(tax=tax))
