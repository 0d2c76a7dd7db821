# Notes

## Open questions
- **What does "favors a different tree" mean when trees tie?** Here a reading has to make a tree
  that was found strictly shorter than the reported one. A reading that only brings another tree
  level, or only rules out one of the reported tree's equals, isn't important.
- **How are scores merged?** SPEC.md doesn't say. Here a feature is missing if at least half of
  those who scored it say so. Otherwise it has the states that the most readings allow, so a tie
  becomes uncertainty.
- **Are a feature's states ordered?** Here they aren't: any change of state counts as one.
- **May the organizer score?** Here they may not, since they know which specimen has which code.

## Rules that must always hold
1. A feature that wasn't preserved is never treated as absent.
2. The number of changes reported for a tree is the exact minimum for that tree.
3. A dispute is called important only when its alternative reading favors a different tree among
   those found.
4. Until closing, nobody else sees my scores, and I don't learn which specimen a code stands for.
5. Only I can change my scores, and after closing nobody can. A closed study never reopens.
6. Nobody outside a study sees any of it.
7. A score that was acknowledged isn't lost, and a study that was closed gets its result, even if
   the server crashes.
