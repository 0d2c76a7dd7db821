// Why a matrix's text reads back as its features and rows, whatever is in their names.
part of nexus

// The lines of the features from this position on.
spec fn written_features(features: [Feature], at: Int) -> [u8] {
  decreases features.size - at

  feature = features.get(at) else return []
  signed_decimal(at + 1)
    + " "
    + in_quotes(feature.name.bytes)
    + " /"
    + written_states(character_of(feature).states)
    + (if at + 1 < features.size { ",\n" } else { ";\n" })
    + written_features(features, at + 1)
}

spec fn written_states(states: [[u8]]) -> [u8] { states.flat_map(state => " " + in_quotes(state)) }

spec fn written_rows(rows: [Row]) -> [u8] {
  rows.flat_map(row => in_quotes(row.name.bytes) + " " + written_cells(row.readings) + "\n")
}

spec fn written_cells(readings: [Reading]) -> [u8] {
  readings.flat_map(reading => written_cell(cell_of(reading)))
}

spec fn written_cell(cell: Cell) -> [u8] {
  :known(states) = cell else return "?"
  if states.size == 1 { written_symbols(states) } else { "\{" + written_symbols(states) + "}" }
}

spec fn written_symbols(states: [Int]) -> [u8] { states.map(state => symbols.get(state) else 0) }

proof fn text_reads_back(start: [u8], features: [Feature], rows: [Row]) {
  require features.size > 0, not start.has('\'')

  spec matrix = "MATRIX\n" + written_rows(rows) + ";\nEND;\n"
  spec text = start + ("CHARSTATELABELS\n" + written_features(features, 0)) + matrix
  claim spells(text, features, rows)

  features_read_back(features, 0, matrix)
  rows_read_back(rows)
  prove text[start.size..].strip_prefix("CHARSTATELABELS\n")
    == some(written_features(features, 0) + matrix)
}

proof fn features_read_back(features: [Feature], at: Int, rest: [u8]) {
  require 0 <= at < features.size
  claim read_characters(written_features(features, at) + rest, at + 1)
    == some((features[at..].map(feature => character_of(feature)), rest))
  decreases features.size - at

  spec character = character_of(features[at])
  spec later = written_features(features, at + 1) + rest
  spec after_states = (if at + 1 < features.size { ",\n" } else { ";\n" }) + later
  spec after_name = " /" + written_states(character.states) + after_states
  spec named = with_quotes_doubled(character.name) + ['\''] + after_name
  prove written_features(features, at) + rest == signed_decimal(at + 1) + " '" + named
  prove (written_features(features, at) + rest).strip_prefix(signed_decimal(at + 1) + " '")
    == some(named)
  quoted_reads_back(character.name, after_name)
  prove after_name.strip_prefix(" /") == some(written_states(character.states) + after_states)
  states_read_back(character.states, after_states)
  if at + 1 < features.size { features_read_back(features, at + 1, rest) }
}

proof fn states_read_back(states: [[u8]], rest: [u8]) {
  require rest.first() is some(',' | ';')
  claim read_states(written_states(states) + rest) == some((states, rest))
  claim (written_states(states) + rest).first() != '\''

  if states.size > 0 {
    spec later = written_states(states[1..]) + rest
    states_read_back(states[1..], rest)
    quoted_reads_back(states[0], later)
    prove written_states(states) == " " + in_quotes(states[0]) + written_states(states[1..])
  }
}

proof fn rows_read_back(rows: [Row]) {
  claim read_taxa(written_rows(rows) + ";\nEND;\n") == some(rows.map(row => taxon_of(row)))

  if rows.first() is some(row) {
    spec later = written_rows(rows[1..]) + ";\nEND;\n"
    spec after_name = " " + written_cells(row.readings) + "\n" + later
    rows_read_back(rows[1..])
    quoted_reads_back(row.name.bytes, after_name)
    cells_read_back(row.readings, later)
    prove written_rows(rows) + ";\nEND;\n" == in_quotes(row.name.bytes) + after_name
    prove (in_quotes(row.name.bytes) + after_name).strip_prefix("'")
      == some(with_quotes_doubled(row.name.bytes) + ['\''] + after_name)
    prove after_name.strip_prefix(" ") == some(written_cells(row.readings) + "\n" + later)
  }
}

proof fn cells_read_back(readings: [Reading], rest: [u8]) {
  claim read_cells(written_cells(readings) + "\n" + rest)
    == some((readings.map(reading => cell_of(reading)), rest))

  if readings.first() is some(reading) {
    spec later = written_cells(readings[1..]) + "\n" + rest
    cells_read_back(readings[1..], rest)
    cell_reads_back(reading, later)
    prove written_cells(readings) + "\n" + rest == written_cell(cell_of(reading)) + later
  }
}

proof fn cell_reads_back(reading: Reading, rest: [u8]) {
  claim read_cell(written_cell(cell_of(reading)) + rest) == some((cell_of(reading), rest))

  if cell_of(reading) is :known(states) { uncertain_reads_back(states, rest) }
}

proof fn uncertain_reads_back(states: [Int], rest: [u8]) {
  require every state in states { 0 <= state < max_states }
  claim read_uncertain(written_symbols(states) + "}" + rest) == some((states, rest))

  if states.size > 0 {
    uncertain_reads_back(states[1..], rest)
    prove (written_symbols(states) + "}" + rest)[1..] == written_symbols(states[1..]) + "}" + rest
  }
}
