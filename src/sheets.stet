// One researcher's scores for one specimen, as they're written and as they're stored.
import error
import json { Json }
import ./design { Feature }
import ./readings { includes, only, Reading, States }

// In JSON it's "missing", {"state": "large"} or {"uncertain": ["small", "large"]}.
pub data Score = missing | state(Text) | uncertain(List<Text>)
pub Score is Json

// It has an item for each of the study's features, which is none if that wasn't scored.
pub data Sheet { readings: List<Reading?> }

// Returns none unless the score names this feature's states, and at least two if it's uncertain.
fn reading_of(score: Score, feature: Feature) -> Reading? {
  claim (result is some(:missing)) == (score is :missing)

  match score {
    :missing => :missing
    :state(name) => :seen(only(try feature.states.find_where(state => state == name)))
    :uncertain(names) => {
      var states: u16 = 0
      for name in names {
        states |= only(try feature.states.find_where(state => state == name))
      }

      if states.count_ones() < 2 { return none }
      :seen(States(states))
    }
  }
}

pub fn score_of(reading: Reading, feature: Feature) -> Score {
  claim (result is :missing) == (reading is :missing)

  :seen(states) = reading else return :missing
  var names = List<Text>()
  for state, name in feature.states {
    if includes(states, state) { names.push(name) }
  }

  if names is [name] { :state(name) } else { :uncertain(names) }
}

// The scores are by feature name. Fails with 400 if one doesn't fit the study.
pub fn Sheet.of(scores: Map<Text, Score>, features: [Feature]) -> Sheet {
  var readings = List.filled<Reading?>(features.size, none)
  for name, score in scores {
    field = "scores.{name}"
    at = error.check_field(
      field,
      features.find_where(it => it.name == name),
      "isn't a feature of this study",
    )
    readings[at] = error.check_field(
      field,
      reading_of(score, features[at]),
      "must name one of the feature's states, or at least two if it's uncertain",
    )
  }

  Sheet { readings }
}

pub fn Sheet.scores(self, features: [Feature]) -> Map<Text, Score> {
  var scores = Map<Text, Score>()
  for at, feature in features {
    scores[feature.name] = score_of(@readings[at] else continue, feature)
  }

  scores
}
