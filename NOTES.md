# Notes

## Open questions
None.

## Rules that must always hold
README.md explains the words that these use.

**Results**
- A feature that wasn't preserved is never treated as absent.
- The number of changes reported for a tree is the exact minimum for that tree.
- A dispute is called important only when its alternative reading favors a tree found that isn't the
  reported one.
- The bone list has every dispute whose alternative reading would rule out a tied tree, and no other.
  Given the same trees found, it doesn't depend on which tied tree is reported.
- `joint_disputes` has every joint dispute, and nothing else.
- A consensus never shows a group that is lacking from a tied tree, from an equally short tree one move
  from a tied tree, or from an equally short tree in the study's earlier results.

**Revisions and matrices**
- A revision is analyzed on just the agreements in force, and on the merged scores everywhere else. The
  rules for results hold for those scores.
- A revision's tree never needs more changes, under its scores, than any tree found in an earlier result
  of the study.
- A matrix has just the scores that its result was analyzed on, or that its researcher saved, each under
  its own specimen and feature. Every name in it reads back as it was given, whatever is in it.

**Who can see and change what**
- Nobody outside a study sees any of it.
- Until closing, nobody else sees a researcher's scores, and no researcher learns which specimen a code
  stands for.
- Only a researcher can change their own scores, and only until closing. The organizer can only discard
  them, by removing that researcher before closing or by deleting the study.
- A closed study never reopens. A revision never changes anyone's scores, the blind result or an earlier
  revision, and it goes only with its study.
- A score that was acknowledged isn't lost, and a study that was closed or a revision that was
  acknowledged gets its result, even if the server crashes.

## Other rules
**Accounts, studies and scores**
- An account can't be deleted or renamed. A name counts as an email address if it has an @ after its first
  character.
- A study's specimens and features can't be edited. A researcher is added without being asked.
- A new title, note or name can't have a control character (up to U+001F, or U+007F to U+009F), U+2028 or
  U+2029.
- Names of specimens, features and states that differ only in case, outer spaces or how an accented
  letter was typed are the same name. A score has to spell its feature and state as the study does.
- Saving an empty set of scores withdraws a researcher's scores for that specimen.
- A study can be closed once anyone has scored anything, without waiting for the others.

**Results**
- A feature's states aren't ordered: any change of state counts as one.
- Which of the tied trees is reported is arbitrary, but the same study and scores always give the same.
- Of the tied trees that the search ends its steps on, those that lack a group which the others share are
  kept first.
- The consensus has every group that the rule for it above allows. A move cuts one branch, and joins either
  part, by its cut end, to a branch of the other.
- A bone is one specimen's. Case counts in its name, so M1 and m1 are two bones. Outer spaces don't, nor
  does how an accented letter was typed.
- Bones with equally many disputes are ordered by the larger sum of each dispute's highest `rules_out`, then
  by the organizer's order of specimens, and then by that of each bone's first feature.
- `joint_disputes` has one entry for a feature, and its features and specimens are in the organizer's order.
  It names every specimen where the researcher differs, even if fewer would do, and doesn't add to `bones` or
  to the counts.

**Revisions**
- A revision's `agree` or `withdraw` may be left out. The reply is 202, with its number, from 1. The study
  stays finished while the revision is analyzed.
- Agreeing the score that's already in force is accepted. Withdrawing an agreement brings back the merged
  score and its dispute.
- In a revision's result, `merged` shows the agreed scores, and `agreed_disputes` counts the agreements in
  force. An agreed dispute keeps everyone's blind `scores`, and still counts in `disputes`. Its `agreed` has
  the `score`, and the `revision` that last set it. It has no alternatives, so it's neither important, nor
  worth examining, nor part of a joint dispute.
- A group that's gained or lost is a list of names in the organizer's order. Smaller groups come first, and
  then the one with the earlier specimen where they first differ.
- The earlier results' trees that are still within one change of the shortest are among a revision's trees
  found, if there's room. It searches afresh first, so a first revision that changes no score finds just
  the blind result's trees.
- The record shows an uncertain score's states once each, in the feature's order. It's empty until the first
  revision.

**Matrices**
- A matrix is UTF-8 plain text, with its specimens, features and states in the organizer's order. Names are
  in single quotes, and a quote inside one is doubled.
- A researcher's matrix is there as soon as the study is closed, without waiting for a result. Until then
  even its own researcher can't have it, since the names would give away the codes.

**Refusals**
- A revision is refused in this order: 400 if its form is wrong, as when it has no entries, 404 for an
  outsider, 403 for a researcher, 409 `not_closed`, 409 `analyzing` until the study's last result is
  finished, 409 `too_many_revisions`, and then 400 for a wrong entry. Nothing of it is then saved.
- A wrong entry is named in `field` by its list and position, as in `agree[0]`. It's the first one that's
  wrong, with `agree` read before `withdraw`, so a dispute that's named twice is refused at its second entry.
- The matrix route and the three result routes first give 400 for a query name that they don't take, with
  the first such name in `field`. Case counts. Next comes 400 for a `revision` that isn't a number, or for a
  name that's given twice.
- Revision 0 is the blind result. A revision that doesn't exist is 404, even if the study is open or being
  analyzed. Otherwise it's 409 `not_closed` or `analyzing` until its result is there.
- After its query, a request for a matrix is refused in this order, in JSON: 404 for an outsider, 400 for both
  `researcher` and `revision`, 404 for a researcher or revision that the study lacks, and then the 409s. An
  empty `?researcher=` names nobody, so it's 404 and not the merged matrix.
