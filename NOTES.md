# Notes

## Open questions
None.

## Rules that must always hold
1. I play exactly once, or I'm named as sitting out.
2. Both sides have every role covered.
3. I never get a role that I refused.
4. If we asked to stay together, we do, on one side or on the bench.
5. The rating gap is never wider than in a legal old draft. It's the narrowest of any legal lineup, unless
   it's within the N of `--close-enough N`.
6. If other teams would be just as even, we don't get last night's again. And we take turns: no lineup
   that's as even, other than a rematch, sits out a larger sum of streaks. With `--close-enough N`, "as
   even" takes in every gap up to N that rule 5 allows.
7. We're only told that there's no lineup when there really is none.
8. Two friends are never printed under the same name.
9. If my name or role is spelled two ways that are alike, I'm told.
10. If no legal lineup lets me play, we're told so, and never otherwise. If that's because my party is
    larger than a side, we're told that.
11. A role that I've neither played nor listed is never my favorite, unless I've played none that I
    accept.
12. Saving never loses or changes an earlier night, even if the run is killed partway.
13. A night counts once. Redoing it replaces it, and with the same files and options prints the same
    lineup. A save never adds a night whose name is alike one in the season.

## Other rules
*Tonight's file*
- A misspelled field is an error, since ignoring it could break a wish.
- No name can be blank, or have a space at either end.
- Requests to stay together that share a friend are merged: Ann with Bo and Bo with Cy puts all three
  together.

*The scores*
- Spaces of any kind around a name or a role are dropped, as the old script drops them.
- The scores of friends who haven't come count toward the percentiles.
- The command refuses some scores that the old script lets by, and gives the line: a row with too few
  or too many cells, a stray quote, a line that ends in just CR, or a no-break space beside a number.

*Names that are alike*
- Spellings differ only in case if they do by Unicode's rules (Weiß and WEISS) or by Turkish ones
  (Işık and IŞIK). Invisible marks include the joiners, selectors and tags inside an emoji. A no-break
  space is alike a plain one.
- Names are only compared with names, and roles with roles.
- A message about a near miss also says how a name was typed, as in `Ann<U+200E>`, if that can't be seen.
- If a spelling in the scores is alike several of tonight's, or a new night's name is alike several in the
  season, one message gives them all.
- If several names in last night's sides are alike friends', the error is about the first, red before
  blue. In a season, it's about the oldest such night, and `out` comes last.

*The lineup*
- Swapping colors doesn't make last night's teams new, and sitting out together isn't being teammates.
  Only those who have come tonight count toward last night's teams.
- If lineups are equally good by every rule, the same files and options always give the same one.
- When there's no lineup, the reason is the first of these that applies: too few friends, since the sides
  don't shrink to fit; too few for a role; parties that are larger than a side and don't all fit on the
  bench, every one of which is named; or the wishes as a whole.

*The season*
- An empty season is still a season. One that's there but can't be read is bad input, even with `--save`.
- A night's name can't be blank. Nobody can be twice in one night, even in one list, and even if they
  haven't come tonight.
- A season may hold nights with alike names, such as `Mon` and `mon`.
- A night that's being redone is checked like the others. So if it was saved with `cy`, it can't be redone
  with `Cy` until that's mended in the file.
- Saving lays the whole season out again, with a night on each line.
- A night is saved before its lineup is printed, so it stays saved if the output is lost.
- If another run saves to the season while this one is picking, this one picks again from the new file.
- If the disk fails just after the season's file is replaced, it's saved again, and the run goes on. If
  that fails too, the exit code is 3, with no lineup, and the message says that the night was written
  but may not last.

*The old script*
- The old draft lets red pick first, and takes the highest rating left in a role that the side
  needs. It respects refusals, but not requests to stay together, and may leave a role uncovered.
- If the old script ends Python itself, as with `sys.exit`, the command panics and exits with 101.
