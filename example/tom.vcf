BEGIN:VCARD
VERSION:2.1
N:Smith;Bob
TEL;CELL:+44 7700 900456
TEL;WORK:+44 (0)20 7946 0000
EMAIL:robert.smith@acme.example
EMAIL;WORK:sales@acme.example
ADR;HOME:;;7 Mill Lane;Leeds;;LS1 1AA;
REV:20190312T120000Z
END:VCARD
BEGIN:VCARD
VERSION:2.1
FN;CHARSET=UTF-8;ENCODING=QUOTED-PRINTABLE:Zo=C3=AB Park
TEL;WORK:+44 20 7946 0000
EMAIL;WORK:sales@acme.example
END:VCARD
BEGIN:VCARD
VERSION:2.1
N:Park;Sue
TEL;CELL:+44 7700 900789
END:VCARD
BEGIN:VCARD
VERSION:2.1
N:Ray;Will
TEL;HOME:0113 496 0001
END:VCARD
