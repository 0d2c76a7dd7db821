// Writes a matrix of scores in the NEXUS format, which journals ask for and tree programs read.
part proofs/nexus

import ./design { Feature }
import ./quotes { in_quotes, quoted, quoted_reads_back, read_quoted, with_quotes_doubled }
import ./readings { includes, max_states, Reading }

// One specimen's reading of each feature.
pub data Row { name: Text, readings: List<Reading> }

// A state's symbol is at its position in the feature.
const symbols = "0123456789ABCDEF"

// What another program reads. A score that's known has the positions of its states.
spec data Character { name: [u8], states: [[u8]] }
spec data Taxon { name: [u8], cells: [Cell] }
spec data Cell = unknown | known([Int])

spec fn character_of(feature: Feature) -> Character {
  Character { name: feature.name.bytes, states: feature.states.map(state => state.bytes) }
}

spec fn taxon_of(row: Row) -> Taxon {
  Taxon { name: row.name.bytes, cells: row.readings.map(reading => cell_of(reading)) }
}

spec fn cell_of(reading: Reading) -> Cell {
  :seen(states) = reading else return :unknown
  :known(
    range_list(0, max_states).filter(state => 0 <= state < max_states and includes(states, state))
  )
}

// Whether a program that's given this text reads just these features and rows, in this order. The
// heading before them has no names or scores.
pub spec fn spells(text: [u8], features: [Feature], rows: [Row]) -> Bool {
  any start in 0..text.size {
    not text[..start].has('\'')
      and text[start..].strip_prefix("CHARSTATELABELS\n") is some(labels)
      and read_characters(labels, 1) is some((characters, rest))
      and characters == features.map(feature => character_of(feature))
      and rest.strip_prefix("MATRIX\n") is some(matrix)
      and read_taxa(matrix) == some(rows.map(row => taxon_of(row)))
  }
}

// These read the format with just the blanks that are written here. Most also return the text
// that's left.
spec fn read_characters(text: [u8], number: Int) -> ([Character], [u8])? {
  decreases text.size

  (name, after_name) = try read_quoted(try text.strip_prefix(signed_decimal(number) + " '"))
  (states, rest) = try read_states(try after_name.strip_prefix(" /"))
  character = Character { name, states }
  if rest.strip_prefix(";\n") is some(left) { return ([character], left) }
  (later, left) = try read_characters(try rest.strip_prefix(",\n"), number + 1)
  ([character] + later, left)
}

spec fn read_states(text: [u8]) -> ([[u8]], [u8])? {
  claim if result is some((_, rest)) { rest.size <= text.size }
  decreases text.size

  opened = text.strip_prefix(" '") else return ([], text)
  (state, rest) = try read_quoted(opened)
  (later, left) = try read_states(rest)
  ([state] + later, left)
}

spec fn read_taxa(text: [u8]) -> [Taxon]? {
  decreases text.size

  if text == ";\nEND;\n" { return some([]) }
  (name, after_name) = try read_quoted(try text.strip_prefix("'"))
  (cells, rest) = try read_cells(try after_name.strip_prefix(" "))
  [Taxon { name, cells }] + try read_taxa(rest)
}

spec fn read_cells(text: [u8]) -> ([Cell], [u8])? {
  claim if result is some((_, rest)) { rest.size <= text.size }
  decreases text.size

  if text.first() == '\n' { return ([], text[1..]) }
  (cell, rest) = try read_cell(text)
  (later, left) = try read_cells(rest)
  ([cell] + later, left)
}

spec fn read_cell(text: [u8]) -> (Cell, [u8])? {
  claim if result is some((_, rest)) { rest.size < text.size }

  byte = try text.first()
  if byte == '?' { return (:unknown, text[1..]) }
  if byte != '{' { return (:known([try read_symbol(byte)]), text[1..]) }
  (states, rest) = try read_uncertain(text[1..])
  (:known(states), rest)
}

spec fn read_uncertain(text: [u8]) -> ([Int], [u8])? {
  claim if result is some((_, rest)) { rest.size <= text.size }

  byte = try text.first()
  if byte == '}' { return ([], text[1..]) }
  (later, rest) = try read_uncertain(text[1..])
  ([try read_symbol(byte)] + later, rest)
}

spec fn read_symbol(byte: u8) -> Int? {
  match byte {
    '0'..='9' => byte - '0'
    'A'..='F' => byte - 'A' + 10
    else => none
  }
}

pub fn nexus(features: [Feature], rows: [Row]) -> Text {
  claim spells(result.bytes, features, rows)

  start = heading(features, rows.size)
  proof text_reads_back(start.bytes, features, rows)
  start + labels(features) + matrix(rows)
}

fn heading(features: [Feature], specimens: Size) -> Text {
  claim features.size > 0 and not result.bytes.has('\'')

  most_states = features.map(it => it.states.size).max() else panic("a study has a feature")
  """
    #NEXUS
    BEGIN DATA;
    DIMENSIONS NTAX={specimens} NCHAR={features.size};
    FORMAT DATATYPE=STANDARD MISSING=? SYMBOLS="{symbols[..most_states]}";

    """
}

fn labels(features: [Feature]) -> Text {
  claim result.bytes == "CHARSTATELABELS\n" + written_features(features, 0)

  var text = "CHARSTATELABELS\n"
  for at, feature in features {
    invariant text.bytes + written_features(features, at)
      == "CHARSTATELABELS\n" + written_features(features, 0)

    text.add("{at + 1} {quoted(feature.name)} /{state_labels(feature)}")
    text.add(if at + 1 < features.size { ",\n" } else { ";\n" })
  }

  text
}

fn state_labels(feature: Feature) -> Text {
  claim result.bytes == written_states(character_of(feature).states)

  var text = ""
  for state in feature.states { text.add(" {quoted(state)}") }
  text
}

fn matrix(rows: [Row]) -> Text {
  claim result.bytes == "MATRIX\n" + written_rows(rows) + ";\nEND;\n"

  var text = "MATRIX\n"
  for row in rows { text.add("{quoted(row.name)} {cells(row.readings)}\n") }
  text + ";\nEND;\n"
}

fn cells(readings: [Reading]) -> Text {
  claim result.bytes == written_cells(readings)

  var text = ""
  for reading in readings { text.add(cell(reading)) }
  text
}

fn cell(reading: Reading) -> Text {
  claim result.bytes == written_cell(cell_of(reading))

  :seen(states) = reading else return "?"
  var listed = ""
  for state in 0..max_states {
    if includes(states, state) { listed.push(symbols[state]) }
  }

  if listed.size == 1 { listed } else { "\{{listed}}" }
}
