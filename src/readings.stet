// What a researcher reads from one feature of one specimen, and how several readings are merged.

pub const max_states = 16

// A position in a feature's list of states. "Absent" is a state like any other.
pub type FeatureState = Int where 0 <= it < max_states

// One bit for each state, and never empty.
pub type States = u16 where it != 0

// `seen` has several states if the researcher is uncertain between them.
pub data Reading = missing | seen(States)

pub fn only(state: FeatureState) -> States {
  claim every other in 0..max_states { includes(result, other) == (other == state) }

  u16(1) << state
}

pub fn includes(states: u16, state: FeatureState) -> Bool { (states >> state) & 1 == 1 }

// Whether the animal may have had this state. What wasn't preserved could have been anything.
pub spec fn Reading.allows(self, state: FeatureState) -> Bool {
  match self {
    :missing => true
    :seen(states) => includes(states, state)
  }
}

pub fn Reading.possible_states(self) -> States {
  claim every state in 0..max_states { includes(result, state) == @allows(state) }

  match self {
    :missing => 0xffff
    :seen(states) => states
  }
}

// How many of the researchers saw this state, or were uncertain between it and others.
fn support(readings: [Reading], state: FeatureState) -> Int {
  // Merge's claims use this too, so this one holds it to the readings themselves.
  claim result + readings.count_of(:missing) == readings.count(reading => reading.allows(state))

  readings.count(reading => reading is :seen(states) and includes(states, state))
}

// Merges the readings of everyone who scored one feature of one specimen.
pub fn merge(readings: [Reading]) -> Reading {
  claim never panics

  // It's missing unless most of them saw it, so also if nobody scored it.
  claim (result is :missing) == (2 * readings.count_of(:missing) >= readings.size)

  // It's never given a state, such as "absent", that nobody saw.
  claim every state in 0..max_states {
    if result is :seen(merged) and includes(merged, state) {
      any reading in readings { reading is :seen(states) and includes(states, state) }
    }
  }

  // It has just the states with the most support.
  claim every state in 0..max_states {
    if result is :seen(merged) {
      includes(merged, state)
        == every other in 0..max_states { support(readings, other) <= support(readings, state) }
    }
  }

  if 2 * readings.count(reading => reading is :missing) >= readings.size { return :missing }

  // Someone saw a state, so there will be a leader.
  proof some_state_has_support(readings)
  var leaders: u16 = 0, most = 1
  for state in 0..max_states {
    invariant leaders != 0
      or (most == 1 and every earlier in 0..state { support(readings, earlier) == 0 })
    invariant every earlier in 0..state { support(readings, earlier) <= most }
    invariant every other in 0..max_states {
      includes(leaders, other) == (other < state and support(readings, other) == most)
    }

    count = support(readings, state)
    if count > most { (leaders, most) = (0, count) }
    if count == most { leaders |= only(state) }
  }

  :seen(States.of(leaders) else panic("someone saw a state"))
}

proof fn some_state_has_support(readings: [Reading]) {
  require readings.count(reading => reading is :missing) < readings.size
  claim any state in 0..max_states { support(readings, state) > 0 }

  if readings.first_where(reading => reading is not :missing) is some(:seen(states)) {
    prove support(readings, states.trailing_zeros()) > 0
  }
}

// Returns each distinct reading that the merge didn't adopt. There are none if all of them agree.
pub fn alternatives(readings: [Reading]) -> List<Reading> {
  claim every reading in result { readings.has(reading) and reading != merge(readings) }
  claim every reading in readings { reading == merge(readings) or result.has(reading) }
  claim every j in 0..result.size {
    every i in 0..j { result[i] != result[j] }
  }

  merged = merge(readings)
  var others = List<Reading>()
  for reading in readings {
    if reading != merged { others.push_unique(reading) }
  }

  others
}

pub fn is_disagreement(readings: [Reading]) -> Bool {
  readings.any(reading => reading != readings[0])
}

// There's a dispute just when two researchers differ, whatever the merge makes of their readings.
pub proof fn a_dispute_is_a_disagreement(readings: [Reading]) {
  claim (any reading in readings { reading != merge(readings) }) == is_disagreement(readings)

  if readings.size > 0 and every reading in readings { reading == readings[0] } {
    if readings[0] is :seen(states) {
      if merge(readings) is :seen(merged) {
        prove every state in 0..max_states { includes(merged, state) == includes(states, state) }
        prove merged == states by bits
      }
    }
  }
}
