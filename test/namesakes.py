#!/usr/bin/env python3
"""Joins 100,000 namesakes at one firm, and splits them again as README.md says to."""
import csv
import os
import subprocess

CARDS = 100_000


def run(*options):
    command = [os.environ["PROGRAM"], "book.vcf", "--out", "out", *options]
    printed = subprocess.run(command, check=True, timeout=60, capture_output=True, text=True).stdout
    return printed.splitlines()[0]


# Either each two cards have one name, or they all do.
for name_of, joined, split in [
    (lambda n: f"Pat Family{n // 2}", "50,000 contacts", "75,000 contacts"),
    (lambda n: "Pat Smith", "1 contact", "2 contacts"),
]:
    with open("book.vcf", "w") as file:
        for n in range(CARDS):
            file.write(f"BEGIN:VCARD\nFN:{name_of(n)}\nORG:Acme\nTEL:{1000 + n}\nEND:VCARD\n")

    pooled = run("--join-namesakes")
    assert pooled == f"Pooled 100,000 cards into {joined}.", pooled

    run()
    with open("out/duplicates.csv", newline="", encoding="utf-8-sig") as file:
        header, *rows = csv.reader(file)

    with open("decided.csv", "w", newline="") as file:
        csv.writer(file).writerows([header] + [["different", *row[1:]] for row in rows[::2]])

    pooled = run("--join-namesakes", "--decisions", "decided.csv")
    assert pooled == f"Pooled 100,000 cards into {split}.", pooled
