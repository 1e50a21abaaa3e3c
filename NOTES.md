# Notes

## Open questions
- **Which game is it?** SPEC.md doesn't say, so tonight's file lists the roles, and how many of each
  a side needs. That fixes the size of a side, and whoever is left over sits out.
- **Who should sit out?** Whoever makes the gap narrowest, since the gap is what SPEC.md promises.
  Nobody is guaranteed a turn, so the same friend can sit out twice running.
- **Is sitting out together "staying together"?** Taken as yes. Friends who asked are all on one
  side, or all sit out.
- **Should friends get their best roles?** SPEC.md only asks for even sides, so a friend may get any
  role that they haven't refused, even their weakest.
- **What did the old script do exactly?** It wasn't given, so it's written here from SPEC.md's one
  sentence about it.

## Rules that must always hold
1. I play exactly once, or I'm named as sitting out.
2. Both sides have every role covered.
3. I never get a role that I refused.
4. If we asked to stay together, we do.
5. The rating gap is never wider than in a legal old draft.
6. We don't get last night's teams again when other teams would be just as even.
7. We're only told that there's no lineup when there really is none.
