#!/usr/bin/env python3
"""An --out that can't be used is refused in a small part of the time that converting takes."""
import os
import resource
import subprocess

from made_up import make_invoice, make_line, make_rules
from program import command, write_inputs


def run(out):
    """Returns how the program ended, and the processor time that it took."""
    def seconds_so_far():
        return resource.getrusage(resource.RUSAGE_CHILDREN).ru_utime

    start = seconds_so_far()
    return subprocess.run(command(out), capture_output=True), seconds_so_far() - start


write_inputs([make_invoice(number, [make_line()]) for number in range(20_000)], make_rules())
converted, converting = run("used")
assert converted.returncode in (0, 1), converted

os.mkdir("empty")
names = sorted(os.listdir())
for out, reason in [("used", b"exists"), ("empty", b"exists"), ("missing/out", b"no such"),
                    ("rules.json/out", b"isn't a folder")]:
    refused, refusing = run(out)
    assert refused.returncode == 3 and reason in refused.stderr, refused
    assert refusing < converting / 5, f"{out} took {refusing:.2f} s, and converting {converting:.2f} s"
    assert sorted(os.listdir()) == names
