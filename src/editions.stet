// What a result lacks if an older program saved it. A stored result is never worked out again, so
// the routes still show each of these kinds.
import ./analysis { Trial }
import ./state { Outcome }

// - Without `rules_out`, nothing is known to be worth examining. Its bones hold just the important
//   disputes, and it doesn't store how many those are.
// - Without joint disputes, they weren't looked for, which isn't the same as finding none.
// - Where case doesn't count in a bone's name, M1 and m1 are listed as one bone.
pub table Edition       | has_rules_out: Bool | has_joint_disputes: Bool | counts_case: Bool {
  before_rules_out      | false               | false                    | false
  before_joint_disputes | true                | false                    | false
  current               | true                | true                     | true
}

// The claims let a result off the rules that its edition lacks, so a new one must lack none.
claim Edition.current.has_rules_out
  and Edition.current.has_joint_disputes
  and Edition.current.counts_case

// The edition isn't stored, but each one added a field, which is none in an earlier result.
pub fn edition_of(outcome: Outcome) -> Edition {
  if outcome.important_count is none { return :before_rules_out }
  if outcome.joint_disputes is none { :before_joint_disputes } else { :current }
}

// Returns how many disputes are important, and how many are worth examining if that's known.
pub fn dispute_counts(outcome: Outcome) -> (Int, Int?) {
  listed = outcome.bones.sum(bone => bone.features.size)
  if not edition_of(outcome).has_rules_out { return (listed, none) }
  (outcome.important_count else panic("this edition stores its count"), listed)
}

// Returns whether a dispute with these trials is worth examining, or none if that isn't known.
pub fn Edition.is_worth_examining(self, trials: [Trial]) -> Bool? {
  if @has_rules_out { trials.any(trial => trial.is_worth_examining()) } else { none }
}
