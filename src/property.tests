fn texts(bytes: [u8]) -> List<Text> { read_all(bytes).map(property => property.text()) }

test "a property has a group, a name, types and a value" {
  [tel] = read_all(`Item1.TEL;TYPE="Work,voice";CELL;X-A="b:c;d":tel:123`) else panic("one line")
  expect (tel.group, tel.name, tel.value) == ("item1", "tel", "tel:123")
  expect tel.types() == ["work", "voice", "cell"]
  expect tel.parameter("x-a") == "b:c;d"
}

test "folded lines are joined, and keep their line numbers" {
  end = each("\n", "\r\n", "\r\r\n")
  properties = read_all("A:b {end} c{end}\td{end}{end}E:f")
  expect properties.map(property => "{property.line} {property.value}") == ["1 b cd", "5 f"]
  expect texts(concat(["FN:", [0xc3], "\r\n ", [0xa9]])) == ["é"]
}

test "escapes are undone, and an escaped semicolon doesn't split a value" {
  expect read_all(`ADR:a\;b;c\,d\ne;f\\;C:\x`)[0].parts() == ["a;b", "c,d\ne", "f\\", "C:\\x"]
}

test "quoted-printable is decoded across its soft breaks" {
  expect texts("FN;ENCODING=QUOTED-PRINTABLE:Ren=C3=\n=A9 =x\nA:b=\nC:d") == ["René =x", "b=", "d"]
}

test "quoted-printable may be named after a fold, or after a colon in quotes" {
  head = each("TEL;ENCODING=\n QUOTED-PRINTABLE", "TEL;X-A=\"b:c\";QUOTED-PRINTABLE")
  expect texts("{head}:555=\n0100\nA:b") == ["5550100", "b"]
}

test "a line that isn't a property is kept whole" {
  line = each("call 555 0100", "Call after 5: 555 0100")
  expect read_all(line) == [Property { line: 1, name: "", value: line }]
}

test "Windows-1252 is read, whether or not it's declared" {
  expect texts(concat([each("FN:", "FN;CHARSET=Windows-1252:"), [0x8a, 0xe9, 0x9f]])) == ["ŠéŸ"]
}

test "text that can't be decoded is refused" {
  bytes = concat(["\nFN;CHARSET={each("Shift_JIS", "UTF-8")}:", [0x8a, 0xe9]])
  expect read_all(bytes) fails Damage { line: 2, reason: :bad_encoding }
}

test "a byte-order mark says how the file is encoded" {
  expect encoding.without_byte_order_mark("\u{feff}é") == copy "é".bytes
  expect encoding.without_byte_order_mark([0xff, 0xfe, 0xe9, 0]) == copy "é".bytes
  expect encoding.without_byte_order_mark([0xfe, 0xff, 0, 0xe9]) == copy "é".bytes
  expect encoding.without_byte_order_mark([0xff, 0xfe, 0xe9]) is none
}
