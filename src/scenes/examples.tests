// The studies that several scenes use.
import server/scenarios { TestClient }
import /src/samples { Feature }
import ./steps {
  await_result, close, create_study, finish, recruit, score_all, Setup, setup_of, sign_up,
  study_body,
}

pub const whales = ["Indohyus", "Pakicetus", "Dorudon", "Basilosaurus", "Rodhocetus"]

pub const whale_features: List<Feature> = [
  Feature { name: "cusps", bone: "molar" },
  Feature { name: "fusion", bone: "sacrum" },
  Feature { name: "involucrum", bone: "ear" },
]

pub fn create_whales(
  organizer: TestClient,
  title: Str = "Whales",
  outgroup: Str = whales[0],
) -> Setup {
  specimens = List.filled_by(whales.size, i => if i == 0 { outgroup } else { whales[i] })
  setup_of(organizer.post("/studies", study_body(title, specimens, whale_features)), whale_features)
}

// A row for each of `whales`. The shortest tree for these needs 4 changes.
pub const usual_rows = ["000", "001", "101", "111", "010"]

pub const usual_tree = "(Indohyus,((Pakicetus,(Dorudon,Basilosaurus)),Rodhocetus));"

pub const readme_features: List<Feature> = [
  Feature { name: "cusps", bone: "molar", states: ["absent", "present"] },
  Feature { name: "fusion", bone: "sacrum", states: ["fused", "loose"] },
]

// The example in README.md, where ann and bo differ over both of Dorudon's features.
pub data Example { olga: TestClient, ann: TestClient, bo: TestClient, study: Setup }

// Returns it scored, and not yet closed.
pub fn open_example(features: List<Feature> = readme_features) -> Example {
  olga = sign_up("olga")
  study = create_study(olga, ["Indohyus", "Pakicetus", "Rodhocetus", "Dorudon"], features)
  (ann, bo) = (recruit(olga, study, "ann"), recruit(olga, study, "bo"))
  score_all(ann, study, ["00", "01", "10", "11"])
  score_all(bo, study, ["00", "01", "10", "00"])
  Example { olga, ann, bo, study }
}

pub fn finished_example() -> Example {
  example = open_example()
  finish(example.olga, example.study)
  example
}

// The example's matrices differ only in Dorudon's scores.
pub fn example_matrix(dorudon: Str) -> Text {
  """
    #NEXUS
    BEGIN DATA;
    DIMENSIONS NTAX=4 NCHAR=2;
    FORMAT DATATYPE=STANDARD MISSING=? SYMBOLS="01";
    CHARSTATELABELS
    1 'cusps' / 'absent' 'present',
    2 'fusion' / 'fused' 'loose';
    MATRIX
    'Indohyus' 00
    'Pakicetus' 01
    'Rodhocetus' 10
    'Dorudon' {dorudon}
    ;
    END;

    """
}

pub fn letters(count: Size) -> List<Str> {
  List.filled_by(count, i => "ABCDEFGHIJKLMNOPQRST"[i..i + 1])
}

// Returns a feature on each of these bones. They're named f1, f2 and so on, and their states are
// "0", "1" and so on.
pub fn features_on(bones: [Str], states: Size = 2) -> List<Feature> {
  List.filled_by(bones.size, i => Feature {
    name: "f{i + 1}",
    bone: bones[i],
    states: List.filled_by(states, state => "{state}"),
  })
}

pub const team_names: List<Text> = ["ann", "bo", "cy", "dee"]

// Each of `team` is one researcher's scores, with a row for each specimen and spaces between.
pub fn close_with_scores(
  organizer: TestClient,
  specimens: [Str],
  features: [Feature],
  team: [Str],
) -> Setup {
  study = create_study(organizer, specimens, features)
  for number, rows in team {
    score_all(recruit(organizer, study, team_names[number]), study, rows.words().list())
  }

  expect close(organizer, study).status() == 202
  study
}

// Closes a study of specimens from A on, whose features are on the skull and have three states.
pub fn close_skulls(organizer: TestClient, team: [Str]) -> Setup {
  rows = team[0].words().list()
  features = features_on(List.filled(rows[0].size, "skull"), states: 3)
  close_with_scores(organizer, letters(rows.size), features, team)
}

// Returns a finished study of such skulls, with the scores of the example in README.md.
pub fn finished_skulls(organizer: TestClient) -> Setup {
  study = close_skulls(organizer, ["00 01 10 11", "00 01 10 00"])
  _ = await_result(organizer, study)
  study
}
