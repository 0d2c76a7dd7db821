fn features() -> List<Feature> {
  [
    Feature { name: "cusps", bone: "molar", states: ["absent", "small", "large"] },
    Feature { name: "fusion", bone: "sacrum", states: ["absent", "present"] },
  ]
}

fn sheet_for(text: Str) -> Sheet { Sheet.of(json.decode<Map<Text, Score>>(text), features()) }

test "absent, missing and not scored are three different things" {
  expect sheet_for(`{"fusion":{"state":"absent"}}`).readings == [none, some(:seen(0b1))]
  expect sheet_for(`{"fusion":"missing"}`).readings == [none, some(:missing)]
  expect sheet_for(`{}`).readings == [none, none]
}

test "an uncertain score has each of its states" {
  expect sheet_for(`{"cusps":{"uncertain":["large","absent"]}}`).readings[0] == some(:seen(0b101))
}

test "a score that doesn't fit the study is refused" {
  text = each(
    `{"tail":"missing"}`,
    `{"fusion":{"state":"large"}}`,
    `{"":"missing"}`,
    `{"fusion":{"state":""}}`,
    `{"cusps":{"uncertain":["small"," "]}}`,
    `{"cusps":{"uncertain":[]}}`,
    `{"cusps":{"uncertain":["small","small"]}}`,
    `{"cusps":{"uncertain":["small","large","huge"]}}`,
  )
  expect sheet_for(text) fails error.Error { status: 400, .. }
}

test "every reading is read back as it was written" (reading: Reading) {
  feature = Feature {
    name: "teeth",
    bone: "jaw",
    states: List.filled_by(16, i => design.Name("{i}")),
  }

  sheet = Sheet { readings: [some(reading)] }
  expect Sheet.of(sheet.scores([feature]), [feature]) == sheet
}
