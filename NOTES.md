# Notes

## Open questions
None.

## Rules that must always hold
1. A feature that wasn't preserved is never treated as absent.
2. The number of changes reported for a tree is the exact minimum for that tree.
3. A dispute is called important only when its alternative reading favors a tree found that isn't
   the reported one.
4. Until closing, nobody else sees my scores, and I don't learn which specimen a code stands for.
5. Only I can change my scores, and after closing nobody can. A closed study never reopens. The
   organizer can only discard them, by removing me before closing or by deleting the study.
6. Nobody outside a study sees any of it.
7. A score that was acknowledged isn't lost, and a study that was closed or a revision that was
   acknowledged gets its result, even if the server crashes. A revision goes only with its study.
8. The bone list has every dispute whose alternative reading would rule out a tied tree, and no other.
   Given the same trees found, it doesn't depend on which tied tree is reported.
9. The consensus never shows a group that a tied tree lacks, or that an equally short tree one move from
   a tied tree lacks.
10. A revision never changes anyone's scores, the blind result or an earlier revision.
11. A revision is analyzed on just the agreements in force, and the merged scores everywhere else.
    Rules 1 to 3, 8 and 9 hold of its result, for those scores.
12. A revision's tree never needs more changes, under its scores, than any tree found in an earlier
    result of the study.
13. A matrix has just the scores that its result was analyzed on, or that its researcher saved, each
    under its own specimen and feature.
14. Every name in a matrix reads back as it was given, whatever is in it.
15. `joint_disputes` has every joint dispute, and nothing else.
16. A revision's consensus never shows a group that an equally short tree from the study's earlier results
    lacks.

## Other rules
- At most 500 trees of each length are kept, and readings are tried against those alone. Of the tied trees
  that the search ends its steps on, those that lack a group which the others share are kept first.
- A merged feature is missing if at least half of those who scored it say so. Otherwise it has the
  states that the most readings allow, so a tie becomes uncertainty, and "absent" can outvote "missing".
- A feature's states aren't ordered: any change of state counts as one.
- The organizer may not score, since they know which specimen has which code.
- Anyone who can reach the service may join.
- Any difference between two researchers' readings is a dispute, including one over whether the
  feature was preserved. Not scoring a feature isn't a reading.
- Readings are tried together only if they're one researcher's, of one feature, and then all at once. So
  a joint dispute names every specimen where that researcher differs, even if fewer would do.
- Several readings together can favor a tree that's two or more changes behind. Such a tree isn't among
  those found, so it makes no joint dispute.
- Which of the tied trees is reported is arbitrary, but the same study and scores always give the same.
- A bone is one specimen's.
- A study can be closed once anyone has scored anything, without waiting for the others.
- An analysis that fails is tried again until it succeeds or its study is deleted.
- Saving an empty set of scores withdraws a researcher's scores for that specimen.
- The team sees how many specimens each researcher has scored.
- A study's specimens and features can't be edited. A researcher is added without being asked.
- Names of specimens, features and states that differ only in case, outer spaces or how an accented
  letter was typed are the same name. A score has to spell its feature and state as the study does.
- An account can't be deleted or renamed. A new one's name can't be an email address, which is any name
  with an @ after its first character. An older account with such a name can organize, but can't be
  added to a study.
- Only the organizer makes a revision, and only of a finished study whose last revision is finished.
- Any dispute of the blind scores can be agreed, with any valid score, and nothing else can. Agreeing
  the score that's already in force is accepted, and `agreed` then names the later revision.
- A refused entry is named by its list and position, as in `agree[0]`. It's the first one that's wrong,
  with `agree` read before `withdraw`, so a dispute that's named twice is refused at its second entry.
- A revision's request whose form is wrong, such as one with no entries, is 400 whoever sends it. The
  entries are only compared with the study after the 404, the 403 and the 409s. While the 20th revision
  is being analyzed, another gets `analyzing`.
- A revision that doesn't exist is 404 even if the study is open or being analyzed. The record of such a
  study is empty.
- The record shows an uncertain score's states once each, in the feature's order.
- A revision's search also takes up the earlier results' trees, so those that are still within one change
  of the shortest are among its trees found, if there's room. It searches afresh first, so a first revision
  that changes no score finds just the blind result's trees, unless an older program found those.
- `groups_gained` and `groups_lost` go by the consensus that the blind result shows, even one that was
  worked out under an older rule.
- A request for a matrix is refused in this order: 400 for a query name that it doesn't take and then for
  a `revision` that isn't a number, as on the result routes, 404 for an outsider, 400 for both
  `researcher` and `revision`, 404 for a researcher or revision that the study lacks, and then the 409s.
- The routes other than the matrix and the three result routes skip a query name that they don't take.
- An empty `?researcher=` names nobody, so it's 404 and not the merged matrix.
