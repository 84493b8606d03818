BEGIN:VCARD
VERSION:3.0
FN:Robert Smith
ORG:Acme
TITLE:Buyer
TEL;TYPE=CELL:07700 900123
TEL;TYPE=WORK:020 7946 0018
TEL;TYPE=WORK:020 7946 0000
EMAIL;TYPE=WORK:Robert.Smith@acme.example
ADR;TYPE=WORK:;;1 High Street;London;;EC1A 1AA;
REV:2026-05-01T09:00:00Z
END:VCARD
BEGIN:VCARD
VERSION:3.0
FN:Ann Lee
ORG:Acme
TEL;TYPE=WORK:(020) 7946 0000
EMAIL;TYPE=WORK:sales@acme.example
END:VCARD
BEGIN:VCARD
VERSION:3.0
FN:Sue Hart
TEL;TYPE=CELL:07700 900789
EMAIL;TYPE=WORK:sue.hart@birch.example
REV:2026-09-14T09:00:00Z
END:VCARD
BEGIN:VCARD
VERSION:3.0
FN:Tess Ray
TEL;TYPE=HOME:0113 496 0001
END:VCARD
