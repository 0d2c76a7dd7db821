// What a study asks its researchers to score: its features, and its specimens under their codes.
import json { Json }
import unicode
import ./readings { max_states }

// A name as it's stored. An older program accepted some that a `NewName` refuses.
pub type Name = Text
  where not it.is_blank() and it.size <= 200 and it.bytes.all(byte => byte >= ' '),
    "must be one line of 1 to 200 bytes"

// A name, a title or a note in a request. It has no control character, and no line or paragraph
// separator.
pub type NewName = Name
  where it.chars.all(symbol => Int(symbol) is not 0x7f..=0x9f | 0x2028 | 0x2029),
    "must be one line of 1 to 200 bytes"

pub type StateNames = List<Name> where 2 <= it.size <= max_states, "must have 2 to 16 states"

pub data Feature is Json { name: Name, bone: Name, states: StateNames }

// A study or a sheet can have 1.8 MB of names, which triple if a client writes each letter outside
// ASCII as a JSON escape.
pub const max_body = 6 << 20

// All that a researcher is told. The codes are sorted, so their order says nothing.
pub data Design { features: List<Feature>, codes: List<Text> }

pub data Specimen is Json { code: Text, name: Name }

// Which specimen has which code, in the organizer's order. Trees are rooted beside the first.
pub data CodeKey { specimens: List<Specimen> }

pub fn are_distinct(names: [Name]) -> Bool {
  Set.of(names.map(name => unicode.name_key(name))).size == names.size
}

// These are hard to confuse on a handwritten label.
const code_symbols = "ACDEFHJKLMNPRTUVWXY3479"

// This isn't given the names, so a code can't depend on one.
fn new_codes(count: Size) -> List<Text> {
  var codes = Set<Text>()
  while codes.size < count {
    var code = ""
    for _ in 0..6 { code.push(code_symbols[Random.below(code_symbols.size)]) }
    codes.add(code)
  }

  codes.keys()
}

// Gives each specimen a random code.
pub fn blind(names: [Name], features: [Feature]) -> (Design, CodeKey) {
  spec design = result.0
  spec key = result.1
  claim key.specimens.map(specimen => specimen.name) == names
  claim every j, later in key.specimens {
    every i in 0..j { key.specimens[i].code != later.code }
  }

  // A researcher is told which codes there are, and nothing of their order in the key.
  claim design.features == features
  claim design.codes.is_sorted()
    and is_permutation(design.codes, key.specimens.map(specimen => specimen.code))

  codes = new_codes(names.size)
  specimens = List.filled_by(names.size, i => Specimen { code: codes[i], name: names[i] })
  (Design { features, codes: codes.sorted() }, CodeKey { specimens })
}
