# Notes

## Open questions
None.

## Rules that must always hold
README.md explains the words that these use.

**Results**
- A feature that wasn't preserved is never treated as absent.
- The number of changes reported for a tree is the exact minimum for that tree.
- A dispute is called important only when its alternative reading favors a tree found that isn't the
  reported one.
- The bone list has every dispute whose alternative reading would rule out a tied tree, and no other.
  Given the same trees found, it doesn't depend on which tied tree is reported.
- `joint_disputes` has every joint dispute, and nothing else.
- A consensus never shows a group that is lacking from a tied tree, from an equally short tree one move
  from a tied tree, or from an equally short tree in the study's earlier results.

**Revisions and matrices**
- A revision is analyzed on just the agreements in force, and on the merged scores everywhere else. The
  rules for results hold for those scores.
- A revision's tree never needs more changes, under its scores, than any tree found in an earlier result
  of the study.
- A matrix has just the scores that its result was analyzed on, or that its researcher saved, each under
  its own specimen and feature. Every name in it reads back as it was given, whatever is in it.

**Who can see and change what**
- Nobody outside a study sees any of it.
- Until closing, nobody else sees a researcher's scores, and no researcher learns which specimen a code
  stands for.
- Only a researcher can change their own scores, and only until closing. The organizer can only discard
  them, by removing that researcher before closing or by deleting the study.
- A closed study never reopens. A revision never changes anyone's scores, the blind result or an earlier
  revision, and it goes only with its study.
- A score that was acknowledged isn't lost, and a study that was closed or a revision that was
  acknowledged gets its result, even if the server crashes.

## Other rules
**Studies and scores**
- The organizer may not score, since they know which specimen has which code.
- An account can't be deleted or renamed. A name counts as an email address if it has an @ after its first
  character. An older account with such a name can organize, but can't be added to a study.
- A study's specimens and features can't be edited. A researcher is added without being asked.
- Names of specimens, features and states that differ only in case, outer spaces or how an accented
  letter was typed are the same name. A score has to spell its feature and state as the study does.
- Saving an empty set of scores withdraws a researcher's scores for that specimen.
- A study can be closed once anyone has scored anything, without waiting for the others.

**The analysis**
- A feature's states aren't ordered: any change of state counts as one.
- Any difference between two researchers' readings is a dispute, including one over whether the
  feature was preserved. Not scoring a feature isn't a reading.
- A bone is one specimen's.
- Which of the tied trees is reported is arbitrary, but the same study and scores always give the same.
- Of the tied trees that the search ends its steps on, those that lack a group which the others share are
  kept first.
- A joint dispute names every specimen where its researcher differs, even if fewer would do.
- Several readings together can favor a tree that's two or more changes behind. Such a tree isn't among
  those found, so it makes no joint dispute.
- An analysis that fails is tried again until it succeeds or its study is deleted.

**Revisions**
- Agreeing the score that's already in force is accepted, and `agreed` then names the later revision.
- A refused entry is named by its list and position, as in `agree[0]`. It's the first one that's wrong,
  with `agree` read before `withdraw`, so a dispute that's named twice is refused at its second entry.
- A revision's request whose form is wrong, such as one with no entries, is 400 whoever sends it. The
  entries are only compared with the study after the 404, the 403 and the 409s. While the 20th revision
  is being analyzed, another gets `analyzing`.
- A revision that doesn't exist is 404 even if the study is open or being analyzed. The record of such a
  study is empty.
- The record shows an uncertain score's states once each, in the feature's order.
- The earlier results' trees that are still within one change of the shortest are among a revision's trees
  found, if there's room. It searches afresh first, so a first revision that changes no score finds just
  the blind result's trees, unless an older program found those.

**Matrices**
- A request for a matrix is refused in this order: 400 for a query name that it doesn't take and then for
  a `revision` that isn't a number, as on the result routes, 404 for an outsider, 400 for both
  `researcher` and `revision`, 404 for a researcher or revision that the study lacks, and then the 409s.
- An empty `?researcher=` names nobody, so it's 404 and not the merged matrix.
