"""Runs $PROGRAM in the current folder, and reads back its files."""
import csv
import itertools
import json
import os
import re
import subprocess
from collections import defaultdict

run_numbers = itertools.count()


def write_json_lines(path, values):
    with open(path, "w") as file:
        for value in values:
            # Python can't write a Decimal as a number, so take the quotes off afterward.
            print(re.sub(r'"([0-9.]+)"', r"\1", json.dumps(value, default=str)), file=file)


def write_inputs(invoices, rules):
    write_json_lines("invoices.jsonl", invoices)
    write_json_lines("rules.json", [rules])


def command(out, *options, invoices="invoices.jsonl"):
    """Returns the command line that converts what `write_inputs` wrote."""
    return [os.environ["PROGRAM"], invoices, "--rules", "rules.json", "--out", out, *options]


def rows_by_invoice(path):
    rows = defaultdict(list)
    with open(path, encoding="utf-8-sig", newline="") as file:
        for row in csv.DictReader(file):
            rows[row["invoice"]].append(row)
    return rows


def convert(invoices, rules, *options):
    """Returns the rows of the import, the account and the reasons, each by invoice."""
    write_inputs(invoices, rules)
    out = f"out{next(run_numbers)}"
    code = subprocess.run(command(out, *options), stdout=subprocess.DEVNULL).returncode
    imported, account, set_aside = (
        rows_by_invoice(f"{out}/{name}.csv") for name in ["import", "account", "set-aside"])
    assert code == (1 if set_aside else 0), code
    assert sorted([*imported, *set_aside]) == sorted(invoice["id"] for invoice in invoices)
    return imported, account, set_aside
