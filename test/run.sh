#!/bin/sh
# Runs the built program on README.md's example.
set -eu
cp -R "$(dirname "$0")/../example" .

"$PROGRAM" example/priya.vcf example/tom.vcf --country gb --out pooled > summary
diff - summary <<END
Pooled 4 cards into 3 contacts.
Shared numbers and mailboxes: 2
Phones, emails and addresses pushed into notes: 2
Likely duplicates to review: 0
END
grep -qF '2,Robert Smith,Acme,Buyer,+447700900123,mobile,+442079460018,work,' pooled/directory.csv
grep -qF '7 Mill Lane, Leeds, LS1 1AA' pooled/loss-report.csv

"$PROGRAM" example/tom.vcf example/priya.vcf --country gb -o other/order > summary
diff -r pooled other/order
