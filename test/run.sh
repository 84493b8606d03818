#!/bin/sh
# Runs the built program on README.md's examples.
set -eu
cp -R "$(dirname "$0")/../example" .

"$PROGRAM" example/priya.vcf example/tom.vcf --country gb --out pooled > summary
diff - summary <<END
Pooled 8 cards into 7 contacts.
Shared numbers and mailboxes: 2
Phones, emails and addresses pushed into notes: 2
Likely duplicates to review: 2
END
grep -qF '2,Robert Smith,Acme,Buyer,+447700900123,mobile,+442079460018,work,' pooled/directory.csv
grep -qF '7 Mill Lane, Leeds, LS1 1AA' pooled/loss-report.csv

"$PROGRAM" example/tom.vcf example/priya.vcf --country gb -o other/order > summary
diff -r pooled other/order

# example/decided.csv is that run's list, apart from its first column and its quotes.
tr -d '"\r' < pooled/duplicates.csv | cut -d, -f2- > listed
cut -d, -f2- example/decided.csv | diff - listed

"$PROGRAM" example/priya.vcf example/tom.vcf --country gb --decisions example/decided.csv \
  --out pooled > summary
diff - summary <<END
Pooled 8 cards into 6 contacts.
Shared numbers and mailboxes: 2
Phones, emails and addresses pushed into notes: 2
Likely duplicates to review: 0
END
grep -q '^3,Sue Hart,.*,Name: Sue Park' pooled/directory.csv

cat > typed.csv <<END
Decision,Name,Card,Other name,Other card,Value
same,Sue Park,example/tom.vcf,Sue Hart,example/priya.vcf,
different,Will Ray,example/tom.vcf,Tess Ray,example/priya.vcf,
shared,,,,,0113 496 0001
END
"$PROGRAM" example/priya.vcf example/tom.vcf --country gb --decisions typed.csv -o typed > summary
diff - summary <<END
Pooled 8 cards into 6 contacts.
Shared numbers and mailboxes: 3
Phones, emails and addresses pushed into notes: 2
Likely duplicates to review: 0
END
