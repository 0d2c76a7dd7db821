# Reviews

## 9 January 2027, of ab6dfb9

**No bug found.** All of this was tried on the built server:
- 2,369 drawn studies of 2 to 7 specimens with awkward names, and their revisions, against a separate
  model that tries every tree. Every count, verdict, bone list, consensus and matrix matched. On 66
  studies of 9 to 14 specimens, the consensus matched building every tree one move away.
- Malformed scores, repeated keys, odd queries and members' names, a stranger, and a repeated request.
- The largest replies, up to 65 MB, read by 13 people at once. 18 noisy or sparse studies of 150
  specimens, of which the slowest took 27 seconds.
- 2,000 racing revisions, scores racing with closing, kills during writes and analyses, and 199 closings
  queued behind a slow study that was then deleted. Nothing that was acknowledged was lost.
- Data from two older programs, killed while analyzing. Data reached through a link, cut short, or
  opened by two servers.

It didn't run the scripts in slow/, or give a matrix to an outside NEXUS program.

### For the owner to decide
README.md or NOTES.md allows each of these, but each could mislead a team. Scores are given a specimen
at a time, from A on, with a digit for each feature's state (0, 1 or 2) and `?` for "missing".
"Reversed" means that the organizer lists A first, and then the rest backward.

1. **Two disputes that only matter together give an empty bone list, with no warning.** There's one
   feature. ann scores `0 0 1 1`, and bo `0 0 0 0`. If ann is right, the only shortest tree groups C with
   D. If bo is, nothing does. The result has 2 disputes, none important or worth examining, no bones, and
   `some_trees_dropped` false. So when one of two researchers sees a shared feature in two whales and the
   other doesn't, nobody is sent to look. Should each researcher's readings of a feature also be tried
   together?
2. **The consensus can show false groups, even with fewer than 500 tied trees.** One researcher scores
   `000021202 ?00?0110? 00?2??0?0 0?0?1??20 0?00?1121 20100?002 ?????1?02 ?000??002 210000012 000000012`.
   Reversed, 132 trees tie at 14 changes, and the consensus is `(A,(J,I,H,F,(((E,D),B),C),G));`. But
   `(A,(B,((((C,D),(((F,H),I),J)),E),G)));` also needs 14, and has none of those three groups. Listed in
   order, the consensus rightly has none. The only warning is `some_trees_dropped`, which was true for
   all 32 drawn studies of 12 to 150 specimens with nearly half of their scores missing.
3. **The search can miss the shortest tree of a small study.** One researcher scores
   `1200 0??? 0202 0010 0200 0??0 ?211 120? 000? 0002 00?0 ?00?`. In order, the tree has 6 changes.
   Reversed, it has 7. Both have `some_trees_dropped`.
4. **The bone list can depend on the order of the specimens, once trees are dropped.** ann and bo score
   `?0101 20000 ??020 002?0 ?0000 00210 02020 0??0? 20?20 ?0010`, and cy differs only in D's `002?1`. In
   order, there are no bones. Reversed, that dispute is important, and rules out 493 of the 500 tied trees.
   Of about 4,000 drawn studies of 9 to 14 specimens, reversing changed the number of disputes to examine
   in 30, and the consensus or the tree's count in 22. The owner has already settled on keeping 500 trees.
5. **Bones named "M1" and "m1" are one bone.** Those usually mean the upper and the lower first molar.
   With README.md's example on those two bones, the list has just Dorudon's "M1", with both features
   under it. Features named "M1 cusps" and "m1 cusps" are refused as the same name. Should case count?
6. **Marking a feature "missing" can make it "absent".** Two researchers score "present" and two "absent",
   so it's merged as uncertain. If one of the first two says "missing" instead, it's merged as "absent",
   which can add a change. That follows the merge rule that the owner settled.
7. **An old study's revision can lose a group though no score changed.** In 2 of 12 studies that finished
   under 0a03c92, agreeing the score that was already merged gave a group in `groups_lost`. The reply
   doesn't say that the blind result came from an older program.
