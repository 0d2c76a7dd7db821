# Notes

## Open questions
- **Are 500 trees of each length enough?** Studies of 15 specimens or more with many gaps often have
  more. In 12 such studies, 8 disputes that would have changed the tree weren't called important,
  beside 108 that were. One consensus had 12 groups, of which at most 3 held. Only `some_trees_dropped`
  warns of this, and it isn't shown beside a specimen's disputes. The alternative is a short search of
  its own for each disputed reading, which would be slower.
- **How are scores merged?** SPEC.md doesn't say. Here a feature is missing if at least half of
  those who scored it say so. Otherwise it has the states that the most readings allow, so a tie
  becomes uncertainty. Two who saw "absent" do outvote one who says that it wasn't preserved, and
  that's listed as a dispute. So does one who saw "absent", if two are uncertain and two say "missing".
  The alternative is that anyone's "missing" makes it missing.
- **Are a feature's states ordered?** Here they aren't: any change of state counts as one.
- **May the organizer score?** Here they may not, since they know which specimen has which code.
  Nothing stops them from adding a second account of their own.
- **Should anyone be able to join?** Here they can, and can add any member to a study that the member
  can't leave. All results are kept in memory. Four small requests can make one of 3 MB, so one
  account's 200 studies can take over 500 MB, and many accounts could fill the server. The
  alternatives are invitations, or a smaller quota.
- **Should an email address work as a name?** Here it doesn't, since the server sends no mail, and so
  can't tell that it's the member's own.

## Rules that must always hold
1. A feature that wasn't preserved is never treated as absent.
2. The number of changes reported for a tree is the exact minimum for that tree.
3. A dispute is called important only when its alternative reading favors a tree found that isn't
   the reported one.
4. Until closing, nobody else sees my scores, and I don't learn which specimen a code stands for.
5. Only I can change my scores, and after closing nobody can. A closed study never reopens. The
   organizer can only discard them, by removing me before closing or by deleting the study.
6. Nobody outside a study sees any of it.
7. A score that was acknowledged isn't lost, and a study that was closed gets its result, even if
   the server crashes.
8. The bone list has every dispute whose alternative reading would rule out a tied tree, and no other.
   Given the same trees found, it doesn't depend on which tied tree is reported.
9. The consensus never shows a group that a tied tree lacks, or that an equally short tree one move from
   a tied tree lacks.

## Other rules
- Any difference between two researchers' readings is a dispute, including one over whether the
  feature was preserved. Not scoring a feature isn't a reading.
- Alternatives are tried one at a time, so two that only matter together are neither important nor
  worth examining.
- Which of the tied trees is reported is arbitrary, but the same study and scores always give the same.
- A bone is one specimen's.
- A study can be closed once anyone has scored anything, without waiting for the others.
- An analysis that fails is tried again until it succeeds or its study is deleted.
- Saving an empty set of scores withdraws a researcher's scores for that specimen.
- The team sees how many specimens each researcher has scored.
- A study's specimens and features can't be edited. A researcher is added without being asked.
- Names of specimens, features, states and bones that differ only in case or outer spaces are the same
  name. A score has to spell its feature and state as the study does.
- An account can't be deleted or renamed. A new one's name can't be an email address, which is any name
  with an @ after its first character. An older account with such a name can organize, but can't be
  added to a study.
