#!/usr/bin/env python3
"""Fills in a list of 99,999 duplicates, hands it back, and does the same after a fresh export."""
import csv
import os
import subprocess

CARDS = 100_000


def run(names, *options):
    with open("book.vcf", "w") as file:
        for name, own in names:
            file.write(f"BEGIN:VCARD\nFN:{name}\nTEL;MAIN:100\nTEL:{own}\nEND:VCARD\n")

    command = [os.environ["PROGRAM"], "book.vcf", "--out", "out", *options]
    printed = subprocess.run(command, check=True, timeout=60, capture_output=True, text=True).stdout
    with open("out/duplicates.csv", newline="", encoding="utf-8-sig") as file:
        return printed.splitlines()[0], list(csv.DictReader(file))


def fill_in(rows, decision_for):
    with open("decided.csv", "w", newline="", encoding="utf-16") as file:
        sheet = csv.DictWriter(file, rows[0].keys(), delimiter="\t")
        sheet.writeheader()
        sheet.writerows({**row, "Decision": decision_for(at)} for at, row in enumerate(rows))


# All have one name, so they're told apart by line, and all are listed against the first.
namesakes = [("Pat Smith", 1000 + n) for n in range(CARDS)]
_, rows = run(namesakes)
fill_in(rows, lambda at: "different" if at % 2 else "same")
pooled, rows = run(namesakes, "--decisions", "decided.csv")
assert pooled == "Pooled 100,000 cards into 50,000 contacts.", pooled
assert len(rows) == 49_998 and all(row["Other contact"] == "2" for row in rows), rows[:3]

# Each two have a number in common, and every card has a name of its own.
couples = [(f"Pat Family{n}", 1000 + n // 2) for n in range(CARDS)]
_, rows = run(couples)
fill_in(rows, lambda at: "same")
pooled, rows = run(couples[::-1], "--decisions", "decided.csv")
assert (pooled, rows) == ("Pooled 100,000 cards into 50,000 contacts.", []), (pooled, rows[:3])
