// Puts a name in single quotes, so that it reads back whatever is in it.

pub fn quoted(name: Str) -> Text {
  claim result.bytes == in_quotes(name.bytes)

  proof replace_doubles_quotes(name.bytes)
  "'{name.replace("'", "''")}'"
}

// Reads a name whose opening quote has been read, and also returns the text that's left.
pub spec fn read_quoted(text: [u8]) -> ([u8], [u8])? {
  claim if result is some((_, rest)) { rest.size <= text.size }

  byte = try text.first()
  if byte == '\'' and text.get(1) != '\'' { return ([], text[1..]) }
  (name, rest) = try read_quoted(text[if byte == '\'' { 2 } else { 1 }..])
  ([byte] + name, rest)
}

pub spec fn in_quotes(name: [u8]) -> [u8] { ['\''] + with_quotes_doubled(name) + ['\''] }

pub spec fn with_quotes_doubled(name: [u8]) -> [u8] {
  byte = name.first() else return []
  (if byte == '\'' { [byte, byte] } else { [byte] }) + with_quotes_doubled(name[1..])
}

proof fn replace_doubles_quotes(name: [u8]) {
  claim name.replace("'", "''") == with_quotes_doubled(name)

  if name.size > 0 { replace_doubles_quotes(name[1..]) }
}

pub proof fn quoted_reads_back(name: [u8], rest: [u8]) {
  require rest.first() != '\''
  claim read_quoted(with_quotes_doubled(name) + ['\''] + rest) == some((name, rest))

  if name.size > 0 { quoted_reads_back(name[1..], rest) }
}
