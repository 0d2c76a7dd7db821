// A revision's entries as they're sent, and how they're checked against the study.
import error
import json { Json }
import server/store
import ./agreements { Agreements, Dispute, Revision }
import ./design { Feature, NewName, Specimen }
import ./readings { Reading }
import ./sheets { fits, reading_of, Score }
import ./state { Findings }

pub data AgreeEntry is Json { code: Text, feature: Text, score: Score }
pub data WithdrawEntry is Json { code: Text, feature: Text }

pub data NewRevision is Json {
  note: NewName,
  agree: List<AgreeEntry> = [],
  withdraw: List<WithdrawEntry> = [],
} where 1 <= agree.size + withdraw.size <= 1000, "must have 1 to 1,000 entries"

// A function that is given just this table plainly can't read a study's secrets.
pub type FindingsTable = store.Table<(Text, Int, Int), Findings>

spec fn is_named(
  dispute: Dispute,
  code: Str,
  name: Str,
  specimens: [Specimen],
  features: [Feature],
) -> Bool {
  dispute.specimen < specimens.size
    and specimens[dispute.specimen].code == code
    and dispute.feature < features.size
    and features[dispute.feature].name == name
}

spec fn AgreeEntry.says(
  self,
  dispute: Dispute,
  reading: Reading,
  specimens: [Specimen],
  features: [Feature],
) -> Bool {
  is_named(dispute, @code, @feature, specimens, features)
    and @score.means(reading, features[dispute.feature])
}

// Whether the entries and the stored readings say the same, one for one.
spec fn agree_alike(
  entries: [AgreeEntry],
  agree: Map<Dispute, Reading>,
  specimens: [Specimen],
  features: [Feature],
) -> Bool {
  entries.size == agree.size
    and (every entry in entries {
      any dispute, reading in agree { entry.says(dispute, reading, specimens, features) }
    })
    and every dispute, reading in agree {
      any entry in entries { entry.says(dispute, reading, specimens, features) }
    }
}

spec fn withdraw_alike(
  entries: [WithdrawEntry],
  withdraw: Set<Dispute>,
  specimens: [Specimen],
  features: [Feature],
) -> Bool {
  entries.size == withdraw.size
    and (every entry in entries {
      any dispute in withdraw {
        is_named(dispute, entry.code, entry.feature, specimens, features)
      }
    })
    and every dispute in withdraw {
      any entry in entries {
        is_named(dispute, entry.code, entry.feature, specimens, features)
      }
    }
}

// Whether it's a dispute in the blind result, and the reading has only its feature's states.
spec fn can_take(
  dispute: Dispute,
  reading: Reading,
  features: [Feature],
  all_findings: FindingsTable,
  id: Str,
) -> Bool {
  dispute.feature < features.size
    and fits(reading, features[dispute.feature])
    and all_findings.row((id, 0, dispute.specimen)) is some(findings)
    and any trial in findings.trials { trial.alternative.feature == dispute.feature }
}

// Whether the revision has just what was sent, agrees only disputes, and names none twice.
pub spec fn NewRevision.is_kept_as(
  self,
  saved: Revision,
  specimens: [Specimen],
  features: [Feature],
  all_findings: FindingsTable,
  id: Str,
) -> Bool {
  opaque  // so that it doesn't slow down the proof in src/privacy.stet

  saved.note == @note
    and agree_alike(@agree, saved.agree, specimens, features)
    and withdraw_alike(@withdraw, saved.withdraw, specimens, features)
    and every dispute, reading in saved.agree {
      can_take(dispute, reading, features, all_findings, id) and not saved.withdraw.has(dispute)
    }
}

// `agreed` is what's in force so far. Fails with 400 at the first entry that's wrong.
pub fn NewRevision.to_revision(
  self,
  specimens: [Specimen],
  features: [Feature],
  agreed: Agreements,
  all_findings: FindingsTable,
  id: Str,
) -> Revision {
  claim if succeeds {
    @is_kept_as(result, specimens, features, all_findings, id)
      and every dispute in result.withdraw { agreed.has(dispute) }
  }

  agree = readings_agreed(@agree, specimens, features, all_findings, id)
  withdraw = disputes_withdrawn(@withdraw, specimens, features, agreed, agree)
  Revision { note: @note, agree, withdraw }
}

fn readings_agreed(
  entries: [AgreeEntry],
  specimens: [Specimen],
  features: [Feature],
  all_findings: FindingsTable,
  id: Str,
) -> Map<Dispute, Reading> {
  claim if succeeds {
    agree_alike(entries, result, specimens, features) and every dispute, reading in result {
      can_take(dispute, reading, features, all_findings, id)
    }
  }

  var agree = Map<Dispute, Reading>()
  for at, entry in entries {
    invariant agree_alike(entries[..at], agree, specimens, features)
    invariant every known, given in agree { can_take(known, given, features, all_findings, id) }

    field = "agree[{at}]"
    dispute = dispute_named(entry.code, entry.feature, specimens, features, field)
    reading = error.check_field(
      field,
      reading_of(entry.score, features[dispute.feature]),
      "must name one of the feature's states, or at least two if it's uncertain",
    )

    if not is_disputed(all_findings, id, dispute) { fail bad_entry(field, "isn't a dispute") }
    if agree.has(dispute) {
      fail bad_entry(field, "names the same dispute as another entry")
    }

    agree[dispute] = reading
  }

  agree
}

// `agree` is what the same request agrees.
fn disputes_withdrawn(
  entries: [WithdrawEntry],
  specimens: [Specimen],
  features: [Feature],
  agreed: Agreements,
  agree: Map<Dispute, Reading>,
) -> Set<Dispute> {
  claim if succeeds {
    withdraw_alike(entries, result, specimens, features)
      and every dispute in result { agreed.has(dispute) and not agree.has(dispute) }
  }

  var withdraw = Set<Dispute>()
  for at, entry in entries {
    invariant withdraw_alike(entries[..at], withdraw, specimens, features)

    field = "withdraw[{at}]"
    dispute = dispute_named(entry.code, entry.feature, specimens, features, field)
    if agree.has(dispute) or withdraw.has(dispute) {
      fail bad_entry(field, "names the same dispute as another entry")
    }

    if not agreed.has(dispute) { fail bad_entry(field, "isn't agreed") }
    withdraw.add(dispute)
  }

  withdraw
}

fn dispute_named(
  code: Str,
  name: Str,
  specimens: [Specimen],
  features: [Feature],
  field: Str,
) -> Dispute {
  specimen = specimens.find_where(it => it.code == code)
    else fail bad_entry(field, "has a code that isn't this study's")
  feature = features.find_where(it => it.name == name)
    else fail bad_entry(field, "has a feature that isn't this study's")
  Dispute { specimen, feature }
}

// The blind result has a trial for every dispute, and for nothing else.
fn is_disputed(all_findings: FindingsTable, id: Str, dispute: Dispute) -> Bool {
  all_findings.read((id, 0, dispute.specimen), findings => {
    findings.trials.any(trial => trial.alternative.feature == dispute.feature)
  }) else panic("each specimen has findings")
}

fn bad_entry(field: Str, take reason: error.Sentence) -> error.Error {
  error.with_field(error.new_with_cause(400, reason, :invalid), field)
}
