// One researcher's scores for one specimen, as they're written and as they're stored.
import error
import json { Json }
import ./design { Feature }
import ./readings { includes, max_states, only, Reading, States }

// In JSON it's "missing", {"state": "large"} or {"uncertain": ["small", "large"]}.
pub data Score = missing | state(Text) | uncertain(List<Text>)
pub Score is Json

// It has an item for each of the study's features, which is none if that wasn't scored.
pub data Sheet { readings: List<Reading?> }

// The states that it names. They're what the researcher thinks the specimen may have.
pub spec fn Score.has_state(self, name: Str) -> Bool {
  match self {
    :missing => false
    :state(only_name) => only_name == name
    :uncertain(names) => names.has(name)
  }
}

// Whether the score says just what the reading does: that the feature is missing, or which of its
// states were seen.
pub spec fn Score.means(self, reading: Reading, feature: Feature) -> Bool {
  :seen(states) = reading else return self is :missing
  self is not :missing and every name: Text {
    @has_state(name)
      == any state, known in feature.states { known == name and includes(states, state) }
  }
}

// Whether it has no state that the feature lacks.
pub spec fn fits(reading: Reading, feature: Feature) -> Bool {
  if reading is :seen(states) {
    every state in feature.states.size..max_states { not includes(states, state) }
  }
}

// Whether it names only the feature's states, and at least two if it's uncertain.
pub spec fn Score.is_valid(self, feature: Feature) -> Bool {
  match self {
    :missing => true
    :state(name) => any state in feature.states { state == name }
    :uncertain(names) => (every name in names {
      any state in feature.states { state == name }
    }) and any name in names { name != names[0] }
  }
}

// Whether it has just these scores, each under the feature that it names.
pub spec fn Sheet.records(self, scores: Map<Text, Score>, features: [Feature]) -> Bool {
  @readings.size == features.size
    and (every name, score in scores {
      any at, feature in features {
        feature.name == name and @readings[at] is some(reading) and score.means(reading, feature)
      }
    })
    and every at, feature in features { @readings[at] is none or scores.has(feature.name) }
}

// `records` goes by names, so it can't see a state that has none. The count of changes would.
pub spec fn Sheet.has_only_states_of(self, features: [Feature]) -> Bool {
  every at, feature in features {
    if @readings.get(at) is some(some(reading)) { fits(reading, feature) }
  }
}

// Returns none unless the score names this feature's states, and at least two if it's uncertain.
pub fn reading_of(score: Score, feature: Feature) -> Reading? {
  claim (result is some(:missing)) == (score is :missing)
  claim (result is not none) == score.is_valid(feature)
  claim if result is some(reading) { score.means(reading, feature) and fits(reading, feature) }

  match score {
    :missing => :missing
    :state(name) => :seen(only(try feature.states.find_where(state => state == name)))
    :uncertain(names) => {
      var states: u16 = 0
      for at, name in names {
        invariant every earlier in names[..at] {
          any state in feature.states { state == earlier }
        }

        invariant every state in 0..max_states {
          includes(states, state) == any earlier in names[..at] {
            feature.states.find_where(known => known == earlier) == state
          }
        }

        states |= only(try feature.states.find_where(state => state == name))
      }

      if states.count_ones() < 2 { return none }
      :seen(States(states))
    }
  }
}

pub fn score_of(reading: Reading, feature: Feature) -> Score {
  claim (result is :missing) == (reading is :missing)
  claim result.means(reading, feature)

  :seen(states) = reading else return :missing
  var names = List<Text>()
  for state, name in feature.states {
    invariant every listed: Text {
      names.has(listed) == any earlier in 0..state {
        feature.states[earlier] == listed and includes(states, earlier)
      }
    }

    if includes(states, state) { names.push(name) }
  }

  if names is [name] { :state(name) } else { :uncertain(names) }
}

// The scores are by feature name. Fails with 400 if one doesn't fit the study.
pub fn Sheet.of(scores: Map<Text, Score>, features: [Feature]) -> Sheet {
  claim if succeeds {
    result.records(scores, features) and result.has_only_states_of(features)
  }

  claim if fails {
    any name, score in scores {
      not (features.first_where(it => it.name == name) is some(feature) and score.is_valid(feature))
    }
  }

  var readings = List.filled<Reading?>(features.size, none)
  for name, score in scores {
    field = "scores.{name}"
    at = error.check_field(
      field,
      features.find_where(it => it.name == name),
      "isn't a feature of this study",
    )
    readings[at] = error.check_field(
      field,
      reading_of(score, features[at]),
      "must name one of the feature's states, or at least two if it's uncertain",
    )
  }

  Sheet { readings }
}

pub fn Sheet.scores(self, features: [Feature]) -> Map<Text, Score> {
  claim if @readings.size == features.size { @records(result, features) }

  var scores = Map<Text, Score>()
  for at, feature in features {
    scores[feature.name] = score_of(@readings[at] else continue, feature)
  }

  scores
}
