const size = Feature { name: "size", bone: "skull", states: ["small", "medium", "large"] }
const cusps = Feature { name: "cusps", bone: "molar", states: ["absent", "present"] }

test "a matrix has the symbols that its widest feature needs, and a line for each name" {
  rows = [
    Row { name: "A", readings: [:missing, :seen(0b101)] },
    Row { name: "B", readings: [:seen(0b1), :seen(0b100)] },
    Row { name: "C", readings: [:seen(0b11), :missing] },
  ]

  expect nexus([cusps, size], rows) == """
    #NEXUS
    BEGIN DATA;
    DIMENSIONS NTAX=3 NCHAR=2;
    FORMAT DATATYPE=STANDARD MISSING=? SYMBOLS="012";
    CHARSTATELABELS
    1 'cusps' / 'absent' 'present',
    2 'size' / 'small' 'medium' 'large';
    MATRIX
    'A' ?\{02}
    'B' 02
    'C' \{01}?
    ;
    END;

    """
}

test "only a quote is changed in a name, whether it's a feature's, a state's or a specimen's" {
  (name, written) = each(
    ("'", "''''"),
    ("''a'", "'''''a'''"),
    (" UM_93 ", "' UM_93 '"),
    (`[a] {b} "c" \ ?;,/`, `'[a] {b} "c" \ ?;,/'`),
    ("E\u{301} 鯨\u{2028}", "'E\u{301} 鯨\u{2028}'"),
  )

  feature = Feature { name, bone: "skull", states: [name, "other"] }
  text = nexus([feature], [Row { name, readings: [:missing] }])
  expect text.ends_with("\n1 {written} / {written} 'other';\nMATRIX\n{written} ?\n;\nEND;\n")
}

expect cell(:seen(0x8000)) == "F"
expect cell(:seen(0xffff)) == `{0123456789ABCDEF}`
