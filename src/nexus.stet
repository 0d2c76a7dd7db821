// Writes a matrix of scores in the NEXUS format, which journals ask for and tree programs read.
import ./design { Feature }
import ./quotes { quoted }
import ./readings { includes, max_states, Reading }

// One specimen's reading of each feature.
pub data Row { name: Text, readings: List<Reading> }

// A state's symbol is at its position in the feature.
const symbols = "0123456789ABCDEF"

pub fn nexus(features: [Feature], rows: [Row]) -> Text {
  heading(features, rows.size) + labels(features) + matrix(rows)
}

fn heading(features: [Feature], specimens: Size) -> Text {
  most_states = features.map(it => it.states.size).max() else panic("a study has a feature")
  """
    #NEXUS
    BEGIN DATA;
    DIMENSIONS NTAX={specimens} NCHAR={features.size};
    FORMAT DATATYPE=STANDARD MISSING=? SYMBOLS="{symbols[..most_states]}";

    """
}

fn labels(features: [Feature]) -> Text {
  var text = "CHARSTATELABELS\n"
  for at, feature in features {
    text.add("{at + 1} {quoted(feature.name)} /")
    for state in feature.states { text.add(" {quoted(state)}") }
    text.add(if at + 1 < features.size { ",\n" } else { ";\n" })
  }

  text
}

fn matrix(rows: [Row]) -> Text {
  var text = "MATRIX\n"
  for row in rows {
    text.add("{quoted(row.name)} ")
    for reading in row.readings { text.add(cell(reading)) }
    text.add("\n")
  }

  text + ";\nEND;\n"
}

fn cell(reading: Reading) -> Text {
  :seen(states) = reading else return "?"
  var listed = ""
  for state in 0..max_states {
    if includes(states, state) { listed.push(symbols[state]) }
  }

  if listed.size == 1 { listed } else { "\{{listed}}" }
}
