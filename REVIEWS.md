# Reviews

## 9 January 2027, of ab6dfb9

**No bug found.** All of this was tried on the built server:
- 2,369 drawn studies of 2 to 7 specimens with awkward names, and their revisions, against a separate
  model that tries every tree. Every count, verdict, bone list, consensus and matrix matched. On 66
  studies of 9 to 14 specimens, the consensus matched building every tree one move away.
- Malformed scores, repeated keys, odd queries and members' names, a stranger, and a repeated request.
- The largest replies, up to 65 MB, read by 13 people at once. 18 noisy or sparse studies of 150
  specimens, of which the slowest took 27 seconds.
- 2,000 racing revisions, scores racing with closing, kills during writes and analyses, and 199 closings
  queued behind a slow study that was then deleted. Nothing that was acknowledged was lost.
- Data from two older programs, killed while analyzing. Data reached through a link, cut short, or
  opened by two servers.

It didn't run the scripts in slow/, or give a matrix to an outside NEXUS program.

### For the owner to decide
README.md or NOTES.md allows each of these, but each could mislead a team. Scores are given a specimen
at a time, from A on, with a digit for each feature's state (0, 1 or 2) and `?` for "missing".
"Reversed" means that the organizer lists A first, and then the rest backward.

1. **Two disputes that only matter together give an empty bone list, with no warning.** There's one
   feature. ann scores `0 0 1 1`, and bo `0 0 0 0`. If ann is right, the only shortest tree groups C with
   D. If bo is, nothing does. The result has 2 disputes, none important or worth examining, no bones, and
   `some_trees_dropped` false. So when one of two researchers sees a shared feature in two whales and the
   other doesn't, nobody is sent to look. Should each researcher's readings of a feature also be tried
   together?
2. **The consensus can show false groups, even with fewer than 500 tied trees.** One researcher scores
   `000021202 ?00?0110? 00?2??0?0 0?0?1??20 0?00?1121 20100?002 ?????1?02 ?000??002 210000012 000000012`.
   Reversed, 132 trees tie at 14 changes, and the consensus is `(A,(J,I,H,F,(((E,D),B),C),G));`. But
   `(A,(B,((((C,D),(((F,H),I),J)),E),G)));` also needs 14, and has none of those three groups. Listed in
   order, the consensus rightly has none. The only warning is `some_trees_dropped`, which was true for
   all 32 drawn studies of 12 to 150 specimens with nearly half of their scores missing.
3. **The search can miss the shortest tree of a small study.** One researcher scores
   `1200 0??? 0202 0010 0200 0??0 ?211 120? 000? 0002 00?0 ?00?`. In order, the tree has 6 changes.
   Reversed, it has 7. Both have `some_trees_dropped`.
4. **The bone list can depend on the order of the specimens, once trees are dropped.** ann and bo score
   `?0101 20000 ??020 002?0 ?0000 00210 02020 0??0? 20?20 ?0010`, and cy differs only in D's `002?1`. In
   order, there are no bones. Reversed, that dispute is important, and rules out 493 of the 500 tied trees.
   Of about 4,000 drawn studies of 9 to 14 specimens, reversing changed the number of disputes to examine
   in 30, and the consensus or the tree's count in 22. The owner has already settled on keeping 500 trees.
5. **Bones named "M1" and "m1" are one bone.** Those usually mean the upper and the lower first molar.
   With README.md's example on those two bones, the list has just Dorudon's "M1", with both features
   under it. Features named "M1 cusps" and "m1 cusps" are refused as the same name. Should case count?
6. **Marking a feature "missing" can make it "absent".** Two researchers score "present" and two "absent",
   so it's merged as uncertain. If one of the first two says "missing" instead, it's merged as "absent",
   which can add a change. That follows the merge rule that the owner settled.
7. **An old study's revision can lose a group though no score changed.** In 2 of 12 studies that finished
   under 0a03c92, agreeing the score that was already merged gave a group in `groups_lost`. The reply
   doesn't say that the blind result came from an older program.

## 9 January 2027, a second review, of aa362d1

**No bug found.** This looked where the first review didn't, again on the built server:
- Both scripts in slow/, which pass. 15 studies of 150 specimens, with known answers, duplicates or up to
  all of their scores missing, of which the slowest took 18 seconds. 12 people saving 5 MB sheets at once.
- 3,560 drawn studies of 8 to 12 specimens with `some_trees_dropped` false, against an exact search. The
  reported tree was always a shortest one, but two studies lacked some tied trees (see 8).
- 2,195 studies revised back to earlier scores, and 1,628 revisions checked against every blind tree.
  The groups gained and lost matched, and no earlier tree was left out while there was room.
- Repeats under an idempotency key, and logging out, across a kill. Paging while deleting, the 201st
  study, misspelled fields and queries, odd paths and methods, and codes or tokens in the log.
- 600 races between removing a researcher, adding them back, their scoring and closing. Ten stops and
  kills during one analysis, which then gave the same tree and counts. Running out of memory.

It didn't try a full disk, or give a matrix to an outside NEXUS program.

### For the owner to decide
No document rules these out. They go on from the list above, with scores written the same way.

8. **The consensus and the bone list can mislead even when `some_trees_dropped` is false.** So that
   isn't the warning that 2 to 4 suggest. ann and bo score:

       110212020020002121021011 002111220201100210000211 102202121212121202100221
       101211100001102122021011 102111020220011201022021 220101112021100220121020
       120101110212020011202001 011101220112001100112201 102211110010001000211220
       110111020021022112220210 011202110220000000020110 110000021012121121201122

   cy differs only in A's fourth feature, `0`. The result has 105 changes, `shortest_trees` 1, nothing
   dropped, a fully resolved consensus and no bones. But 11 trees need 105. One is
   `(A,(((((((B,(E,(I,K))),C),(G,H)),L),F),D),J));`, which lacks 8 of the consensus's 9 groups. Under cy's
   reading it beats the reported tree, 105 to 106, and agreeing that reading loses 8 groups. This is rare:
   only 1 of the 3,560 had false groups. README.md says that `shortest_trees` is "how many tie with it",
   and only later that there may be others. Should the reply say that it counts just those found?
9. **A revision can gain a group that one of the study's own trees contradicts.** ann and bo score:

       1??2?00?? 2?11?0?10 ?0?0?0?12 0221202?1 1?2?1?201 00?02??0? ?21??0??1 0?0001100
       ?2?010211 ?0111?2?2 112?02?2? 2??1000?? 102?1?2?? ?0?0?0002 1?2?000?1 1??01??2?

   cy differs only in A's fourth feature, `1`, which revision 1 agrees. Its tree has 24 changes, and
   `groups_gained` is `[["B", "J"]]`. But blind tree 432 also needs 24 under those scores, and lacks that
   group. There was no room for it among the 500. This happened in 3 of the 1,628. Should earlier trees
   that tie count toward the consensus, whether or not they're kept?
10. **A revision that changes no score can lose groups in a new study too,** and not just as in 7. ann
    and bo score:

        00200000 20202101 02100111 20000022 20100120 02100020 20000002 12220120 01200201 20201101
        01201220 20201102 00000000 02222211 00002020 21120121 12100101 22201122 01102201 00110221

    cy differs only in C's second feature, `1`. Agreeing the merged `2` gives the same matrix, but 140
    tied trees in place of 122, and three groups in `groups_lost`. A team would put that down to the
    bone. Such a revision changed the consensus or the other bones in 7 of the 2,195. Agreeing another
    reading and then withdrawing it left them changed in 44, of which 5 had nothing dropped.
11. **On fragmentary specimens, the tree can be far from the shortest,** and not just one change off as
    in 3. There are three fewer features than specimens. Feature j is `0` in specimens j-1 to j+1, `1` in
    j+2 to j+4, and missing elsewhere, so a ladder in the listed order needs one change for each. With 20
    specimens the reported tree has 19 where 17 would do, and with 150 it has 183 where 147 would, after a
    search of a few seconds. Both have `some_trees_dropped`. Should it search for longer?
12. **A misspelled query gives the wrong matrix, with no sign of it.** `?revison=1` and `?Researcher=ann`
    both get 200 and the blind merged scores, and the text doesn't say which matrix it is. That could go
    to a journal. A misspelled field in a revision's body is 400. Should one in a query be?
13. **An analysis that lacks memory looks like a slow one.** With `STET_MEMORY=512M`, the fifth revision of
    a study with 150 specimens, 500 features and 12 researchers was accepted, and then failed on every
    try. The team saw just 409 `analyzing`, and only the log said why. Nothing was lost, and it finished
    after a restart with more memory. Should the status show that it's failing?
