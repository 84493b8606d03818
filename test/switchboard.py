#!/usr/bin/env python3
"""Lists the duplicates among 100,000 people on one switchboard, whose names are much alike."""
import csv
import os
import subprocess

PEOPLE = 100_000

# In each office, just one part of the name tells people apart. Only the last person is listed.
OFFICES = [
    (lambda n: f"Pat Family{n}", "Patrick Family7"),
    (lambda n: f"Given{n} Smith", "Smith Given7"),
    (lambda n: f"Pat A Middle{n} Smith", "P. Alan Middle7 Smith"),
    (lambda n: f"Pat Smith (desk {n})" if n % 2 else f"Pat (desk {n})", "P. Smith (desk 7)"),
]


def card(name):
    return f"BEGIN:VCARD\nFN:{name}\nORG:Acme\nTEL;MAIN:020 7946 0000\nEND:VCARD\n"


def listed(names):
    with open("book.vcf", "w") as file:
        file.writelines(map(card, names))

    subprocess.run([os.environ["PROGRAM"], "book.vcf", "--out", "out"], check=True, timeout=60)
    with open("out/duplicates.csv", newline="", encoding="utf-8-sig") as file:
        return list(csv.DictReader(file))


for name_of, last in OFFICES:
    [row] = listed([name_of(n) for n in range(PEOPLE - 1)] + [last])
    assert {row["Name"], row["Other name"]} == {name_of(7), last}, row
    assert row["Reason"] == "similar name", row

rows = listed(["Pat Smith"] * PEOPLE)
assert len(rows) == PEOPLE - 1, len(rows)
assert all((row["Other contact"], row["Reason"]) == ("1", "same name") for row in rows)
