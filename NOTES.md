# Notes

## Open questions
None.

## Rules that must always hold
1. I play exactly once, or I'm named as sitting out.
2. Both sides have every role covered.
3. I never get a role that I refused.
4. If we asked to stay together, we do.
5. The rating gap is never wider than in a legal old draft, even with `--close-enough`.
6. We don't get last night's teams again when other teams would be just as even.
7. We're only told that there's no lineup when there really is none.
8. Two friends are never printed under the same name.
9. If my name or role is spelled two ways that are alike, I'm told.
10. If we sit out because our party is larger than a side, we're told so.
11. We take turns: no lineup that's as even, other than a rematch, sits out a larger sum of streaks.
12. Saving never loses or changes an earlier night, even if the run is killed partway.
13. Redoing a night counts it once, and with the same files and options prints the same lineup.
14. With `--close-enough N`, the gap is never wider than N, unless every legal lineup's is. Then we get
    the narrowest.
15. A role that I've neither played nor listed is never my favorite, unless I've played none that I
    accept.
16. A save never adds a night whose name is alike one in the season.
17. If no legal lineup lets me play, we're told so, and never otherwise.

## Other rules
- Whoever makes the sides most even sits out, so even with a season, the same friend can sit out twice
  running.
- With `--close-enough N`, "as even" in rules 6 and 11 takes in every gap up to N that rule 5 allows.
- A friend may get any role that they haven't refused, even their weakest, whatever they like.
- An empty `likes` lists no favorite, and an empty season is still a season.
- Sitting out together is staying together.
- Only the exact spelling of a name or a role counts for it. Spaces of any kind around a name or a
  role in the scores are dropped, as the old script drops them.
- Spellings differ only in case if they do by Unicode's rules (Weiß and WEISS) or by Turkish ones
  (Işık and IŞIK). Invisible marks include the joiners, selectors and tags inside an emoji.
- A no-break space is alike a plain one.
- A message about a near miss also says how a name was typed, as in `Ann<U+200E>`, if that can't be seen.
- The command refuses some scores that the old script lets by, and gives the line: a row with too few
  or too many cells, a stray quote, a line that ends in just CR, or a no-break space beside a number.
- A misspelled field, refused or liked role, or name in `together` is an error, since ignoring it would
  break a wish. So is a friend who is listed twice, or who came tonight and is on both sides in
  `last_night`.
- In a season, nobody can be twice in one night, even in one list, and even if they haven't come
  tonight. A night's name can't be blank there either.
- No name in tonight's file can be blank, or have a space at either end.
- A night that's being redone is still checked. So if it was saved with `cy`, it can't be redone with
  `Cy` until that's mended in the file.
- A season that already has nights with alike names, such as `Mon` and `mon`, still opens. Just the
  exact name redoes its last night. If a new name is alike several nights', the message gives them all.
- If several names in last night's sides are alike friends', the error is about the first, red before
  blue. In a season, it's about the oldest such night, and `out` comes last.
- Last night's sides, the season and the scores may name friends who haven't come. Their scores still
  count toward the percentiles.
- A friend or a role that the scores never mention gets a warning on standard error.
- Names are only compared with names, and roles with roles. A spelling in the scores that's alike two
  of tonight's gets one warning, which gives both.
- Requests to stay together that share a friend are merged: Ann with Bo and Bo with Cy puts all three
  together.
- When there's no lineup, the reason is the first of these that applies: too few friends, too few for
  a role, parties too large for both a side and the bench, or the wishes as a whole.
- If the parties that are larger than a side don't all fit on the bench, every one of them is named.
- The warning that I can't play only goes by legal lineups. There's none if I could play in one that's
  too uneven ever to be picked.
- Swapping colors doesn't make last night's teams new, and sitting out together isn't being teammates.
  Only those who have come tonight count toward last night's teams.
- A night is saved before its lineup is printed, so it stays saved if the output is lost.
- If the disk fails just after the season's file is replaced, it's saved again, and the run goes on. If
  that fails too, the exit code is 3, with no lineup, and the message says that the night was written
  but may not last. If that started the file, the warning of a new season is still given.
- Saving lays the whole season out again, with a night on each line.
- If another run saves to the season while this one is picking, this one picks again from the new file.
- A season that's there but can't be read is bad input, even with `--save`.
- If lineups are equally good by every rule, the same files and options always give the same one.
- If the old script ends Python itself, as with `sys.exit`, the command panics and exits with 101.
- With too few friends for the roles, there's no lineup. The sides don't shrink to fit.
- The old draft lets red pick first, and takes the highest rating left in a role that the side
  needs. It respects refusals, but not requests to stay together, and may leave a role uncovered.
