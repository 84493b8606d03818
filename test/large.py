#!/usr/bin/env python3
"""Pools 100,000 cards for 20,000 people who are all behind one switchboard."""
import csv
import filecmp
import os
import subprocess

PEOPLE, BOOKS = 20_000, 5


def card(person, book):
    # Each name belongs to two people, whom only the switchboard and the team mailbox connect.
    return (
        f"BEGIN:VCARD\nFN:Pat Family{person // 2}\nREV:202{book}-01-01\n"
        f"TEL;WORK:020 7946 0000\nTEL;CELL:07{book}00 {person:06}\n"
        f"EMAIL:team@x.test\nEMAIL:p{person}@x.test\nEND:VCARD\n"
    )


files = [f"{book}.vcf" for book in range(BOOKS)]
for book, name in enumerate(files):
    with open(name, "w") as file:
        file.writelines(card(person, book) for person in range(PEOPLE))

for out, order in [("forward", files), ("backward", files[::-1])]:
    command = [os.environ["PROGRAM"], *order, "--country", "gb", "--out", out]
    subprocess.run(command, check=True, timeout=60)

for name in ["directory.csv", "loss-report.csv"]:
    assert filecmp.cmp(f"forward/{name}", f"backward/{name}", shallow=False), name

with open("forward/directory.csv", newline="") as file:
    rows = list(csv.DictReader(file))

assert len(rows) == PEOPLE, len(rows)
by_email = {row["Email 1"]: row for row in rows}
for person in range(PEOPLE):
    row = by_email[f"p{person}@x.test"]
    mobiles = [f"+447{book}00{person:06}" for book in reversed(range(BOOKS))]
    assert [row[f"Phone {slot}"] for slot in (1, 2, 3)] == mobiles[:3], row
    assert (row["Email 2"], row["Email 2 label"]) == ("team@x.test", "shared"), row
    notes = [f"Phone (mobile): {number}" for number in mobiles[3:]]
    assert row["Notes"].split("\n") == notes + ["Phone (shared work): +442079460000"], row
