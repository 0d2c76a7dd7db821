# Notes

## Open questions
- **Which is a bone's "first listed feature"?** It's the last thing that bones are ranked by. Here it's
  the first of the bone's `features` in the result, which are those worth examining. The alternative is
  the bone's first feature in the study, disputed or not.

## Rules that must always hold
1. A feature that wasn't preserved is never treated as absent.
2. The number of changes reported for a tree is the exact minimum for that tree.
3. A dispute is called important only when its alternative reading favors a tree found that isn't
   the reported one.
4. Until closing, nobody else sees my scores, and I don't learn which specimen a code stands for.
5. Only I can change my scores, and after closing nobody can. A closed study never reopens. The
   organizer can only discard them, by removing me before closing or by deleting the study.
6. Nobody outside a study sees any of it.
7. A score that was acknowledged isn't lost, and a study that was closed gets its result, even if
   the server crashes.
8. The bone list has every dispute whose alternative reading would rule out a tied tree, and no other.
   Given the same trees found, it doesn't depend on which tied tree is reported.
9. The consensus never shows a group that a tied tree lacks, or that an equally short tree one move from
   a tied tree lacks.

## Other rules
- At most 500 trees of each length are kept, and readings are tried against those alone.
- A merged feature is missing if at least half of those who scored it say so. Otherwise it has the
  states that the most readings allow, so a tie becomes uncertainty, and "absent" can outvote "missing".
- A feature's states aren't ordered: any change of state counts as one.
- The organizer may not score, since they know which specimen has which code.
- Anyone who can reach the service may join.
- Any difference between two researchers' readings is a dispute, including one over whether the
  feature was preserved. Not scoring a feature isn't a reading.
- Alternatives are tried one at a time, so two that only matter together are neither important nor
  worth examining.
- Which of the tied trees is reported is arbitrary, but the same study and scores always give the same.
- A bone is one specimen's.
- A study can be closed once anyone has scored anything, without waiting for the others.
- An analysis that fails is tried again until it succeeds or its study is deleted.
- Saving an empty set of scores withdraws a researcher's scores for that specimen.
- The team sees how many specimens each researcher has scored.
- A study's specimens and features can't be edited. A researcher is added without being asked.
- Names of specimens, features, states and bones that differ only in case or outer spaces are the same
  name. A score has to spell its feature and state as the study does.
- An account can't be deleted or renamed. A new one's name can't be an email address, which is any name
  with an @ after its first character. An older account with such a name can organize, but can't be
  added to a study.
