# Notes

## Open questions
- **Should two large parties be named if each fits on the bench, but not both?** Taken as yes, since
  one of them has to change its wish. So when there's no room for them all, every party that's larger
  than a side is named.
- **Does "print them the same" cover letters that only look the same,** such as a Latin A and a
  Cyrillic one? Taken as no, since that depends on the font. It does cover a no-break space for a
  plain one.

## Rules that must always hold
1. I play exactly once, or I'm named as sitting out.
2. Both sides have every role covered.
3. I never get a role that I refused.
4. If we asked to stay together, we do.
5. The rating gap is never wider than in a legal old draft.
6. We don't get last night's teams again when other teams would be just as even.
7. We're only told that there's no lineup when there really is none.
8. Two friends are never printed under the same name.
9. If my name or role is spelled two ways that are alike, I'm told.
10. If we sit out because our party is larger than a side, we're told so.

## Other rules
- Whoever makes the gap narrowest sits out, so the same friend can sit out twice running.
- A friend may get any role that they haven't refused, even their weakest.
- Sitting out together is staying together.
- Only the exact spelling of a name or a role counts for it. Spaces of any kind around a name or a
  role in the scores are dropped, as the old script drops them.
- Spellings differ only in case if they do by Unicode's rules (Weiß and WEISS) or by Turkish ones
  (Işık and IŞIK). Invisible marks include the joiners, selectors and tags inside an emoji.
- A message about a near miss also says how a name was typed, as in `Ann<U+200E>`, if that can't be seen.
- The command refuses some scores that the old script lets by, and gives the line: a row with too few
  or too many cells, a stray quote, a line that ends in just CR, or a no-break space beside a number.
- A misspelled field, refused role or name in `together` is an error, since ignoring it would break
  a wish. So is a friend who is listed twice, or who came tonight and is on both of last night's sides.
- No name in tonight's file can be blank, or have a space at either end.
- If several names in last night's sides are alike friends', the error is about the first, red before
  blue.
- Last night's sides and the scores may name friends who haven't come. Their scores still count
  toward the percentiles.
- A friend or a role that the scores never mention gets a warning on standard error.
- Names are only compared with names, and roles with roles. A spelling in the scores that's alike two
  of tonight's gets one warning, which gives both.
- Requests to stay together that share a friend are merged: Ann with Bo and Bo with Cy puts all three
  together.
- When there's no lineup, the reason is the first of these that applies: too few friends, too few for
  a role, parties too large for both a side and the bench, or the wishes as a whole.
- Swapping colors doesn't make last night's teams new, and sitting out together isn't being teammates.
- If lineups are equally good by every rule, the same files always give the same one.
- If the old script ends Python itself, as with `sys.exit`, the command panics and exits with 101.
- With too few friends for the roles, there's no lineup. The sides don't shrink to fit.
- The old draft lets red pick first, and takes the highest rating left in a role that the side
  needs. It respects refusals, but not requests to stay together, and may leave a role uncovered.
