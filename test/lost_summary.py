#!/usr/bin/env python3
"""Once the results are saved, the exit code says so, even if the summary can't be printed."""
import os
import subprocess

from program import command, write_inputs

RULES = {
    "rounding": {"mode": "half_up", "price_decimals": 2, "tax": "per_line"},
    "allowed": {"unit_price": 0, "line_total": 0},
    "taxes": {}, "products": {},
}

write_inputs([], RULES)

unread, closed_pipe = os.pipe()
os.close(unread)
for name, stdout in [("closed", closed_pipe), ("full", os.open("/dev/full", os.O_WRONLY))]:
    for invoices, expected in [(b"", 0), (b"oops\n", 1)]:
        out = f"{name}{expected}"
        run = subprocess.run(command(out, invoices="-"), input=invoices, stdout=stdout,
                             stderr=subprocess.PIPE)
        assert run.returncode == expected, (name, run)
        assert b"the results are saved" in run.stderr, (name, run)
        with open(f"{out}/set-aside.jsonl", "rb") as file:
            assert file.read() == invoices
