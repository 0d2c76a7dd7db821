// What a team agreed after examining the bones, and the scores that a revision is analyzed on.
import ./analysis { Votes }
import ./design { Name }
import ./readings { Reading }

// One feature of one specimen, by their positions in the study.
pub data Dispute { specimen: Size, feature: Size }

// Its entries are in the order that they were sent.
pub data Revision { note: Name, agree: Map<Dispute, Reading>, withdraw: Set<Dispute> }

// `revision` is the number of the one that last set it.
pub data Agreement { reading: Reading, revision: Int }

pub type Agreements = Map<Dispute, Agreement>

// Whether one of these revisions made it, and no later one replaced or withdrew it.
pub spec fn Agreement.is_in_force(self, dispute: Dispute, revisions: [Revision]) -> Bool {
  1 <= @revision <= revisions.size
    and revisions[@revision - 1].agree.get(dispute) == some(@reading)
    and every later in @revision..revisions.size {
      not revisions[later].agree.has(dispute) and not revisions[later].withdraw.has(dispute)
    }
}

// Whether it has every agreement that's in force after these revisions, and no other.
pub spec fn are_in_force(agreed: Agreements, revisions: [Revision]) -> Bool {
  every dispute: Dispute {
    every agreement: Agreement {
      (agreed.get(dispute) == some(agreement)) == agreement.is_in_force(dispute, revisions)
    }
  }
}

// The revisions are a study's first few, oldest first.
pub fn in_force(revisions: [Revision]) -> Agreements {
  claim are_in_force(result, revisions)

  var agreed = Agreements()
  for at, revision in revisions {
    invariant are_in_force(agreed, revisions[..at])

    agreed.retain((dispute, _) => not revision.withdraw.has(dispute))
    spec carried = agreed
    for dispute, reading in revision.agree {
      invariant every it: Dispute {
        if revision.agree.get(it) is some(given) and not _rest.has(it) {
          agreed.get(it) is some(made) and made.reading == given and made.revision == at + 1
        } else {
          agreed.get(it) == carried.get(it)
        }
      }

      agreed[dispute] = Agreement { reading, revision: at + 1 }
    }
  }

  agreed
}

// Whether each agreed reading stands alone in place of the blind ones, and the rest are unchanged.
pub spec fn are_settled(votes: [Votes], blind: [Votes], agreed: Agreements) -> Bool {
  votes.size == blind.size and every feature, column in blind {
    votes[feature].size == column.size and every specimen, readings in column {
      if agreed.get(Dispute { specimen, feature }) is some(agreement) {
        votes[feature][specimen] == [agreement.reading]
      } else {
        votes[feature][specimen] == readings
      }
    }
  }
}

// A reading that stands alone is merged as itself and has no alternatives, so the analysis needn't
// know which were agreed.
pub fn settle(blind: [Votes], agreed: Agreements) -> List<Votes> {
  claim are_settled(result, blind, agreed)

  List.filled_by(blind.size, feature => List.filled_by(blind[feature].size, specimen => {
    if agreed.get(Dispute { specimen, feature }) is some(agreement) {
      List.filled(1, agreement.reading)
    } else {
      copy blind[feature][specimen]
    }
  }))
}
