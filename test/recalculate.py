#!/usr/bin/env python3
"""Runs $PROGRAM on made-up invoices, and audits its files with separate, exact arithmetic."""
from decimal import Decimal

from auditing import audit
from made_up import (
    COUNTED, SKUS, TAX_ROUNDINGS, charged_for, make_invoice, make_line, make_rules, rng,
    rules_for_each_rounding)
from program import convert


def convert_and_audit(invoices, rules):
    """Returns how many invoices were accepted."""
    imported, account, _ = convert(invoices, rules)
    for invoice in invoices:
        if invoice["id"] in imported:
            audit(invoice, imported[invoice["id"]], account[invoice["id"]], rules)
    return len(imported)


def test_ordinary_invoices(rules, skus):
    invoices = [make_invoice(number, [make_line(skus) for _ in range(rng.randint(1, 12))], skus)
                for number in range(200)]
    accepted = convert_and_audit(invoices, rules)
    assert accepted >= 190, f"only {accepted} of 200 were accepted with {rules['rounding']}"


def test_long_weighed_invoice(rules):
    invoice = make_invoice(1, [make_line(SKUS) for _ in range(5000)], SKUS)
    assert convert_and_audit([invoice], rules) == 1


def test_long_invoices(rules):
    # Equal lines all round the same way, so their errors pile up.
    same = {"sku": "general", "quantity": 1, "price": Decimal(99), "free": False}
    other = {**same, "sku": "food"}
    invoices = [make_invoice(1, [make_line() for _ in range(5000)]),
                make_invoice(2, [same] * 4999 + [other])]
    assert convert_and_audit(invoices, rules) == 2


def test_long_invoice_in_second_order(rules):
    # The last discount uses up its lines, so it fits only if it goes before the others.
    invoice = make_invoice(1, [make_line() for _ in range(5000)])
    general = [{"name": f"general {at}", "amount": 100, "only": SKUS} for at in range(50)]
    promo = {"name": "promo", "amount": charged_for(invoice["lines"], ["snack"]), "only": ["snack"]}
    invoice["discounts"] = [*general, promo]
    invoice["total"] = charged_for(invoice["lines"], SKUS) - 50 * 100 - promo["amount"]
    assert convert_and_audit([invoice], rules) == 1


LONG_COUNTED = [test_long_invoices, test_long_invoice_in_second_order]
LONG_WEIGHED = [test_long_weighed_invoice]

for skus, long_tests in [(COUNTED, LONG_COUNTED), (SKUS, LONG_WEIGHED)]:
    for tax in TAX_ROUNDINGS:
        for rules in rules_for_each_rounding(tax):
            test_ordinary_invoices(rules, skus)
        for test in long_tests:
            test(make_rules(tax=tax))
    test_ordinary_invoices(make_rules(price="1000000000000", line="1000000000000"), skus)
