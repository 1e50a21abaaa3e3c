# Reviews

## 2027-01-07, after `--close-enough` (232da71)
**No bug found.** All of this was tried on the built program.

- 2,382 runs on random nights of up to eight friends, with ties, wishes, saved seasons and N from 0 to
  800, against a new model that tries every lineup. The ratings, the old draft, the lineup's rank and the
  saved file all agreed.
- 1,250 hard nights of sixteen friends, 839 of them with a thousand nights and `--close-enough`. The
  slowest took 2.3 s, and the largest 140 MB. Half a million scores took 4 s.
- Seasons that are cut short, empty, doubled, linked, piped in, or edited during a run; 24 saves at once;
  60 signals around the time of a save; and a full or closed output. No saved night was lost.
- Odd values of N, repeated JSON keys, awkward names, and 25 untidy score files beside the old script.

### For the owner to decide
README.md or NOTES.md allows each of these, but they could hurt, and none gives a warning.

1. **The old draft can cancel `--close-enough`** (the open question in NOTES.md). Take one tank a side,
   and the scores Ann 2, Bo 2 and Cy 1. With `--close-enough 800` and a season, Ann played Bo and Cy sat
   out on all five nights that were saved. The ticket alone would have them take turns, at a gap of 25,
   but the old draft's gap is 0, and SPEC.md promises no wider. That limit changed the answer in 70 of
   the 1,319 random runs that had a lineup and an N above 0. Should N override it, or should the
   command say when it has lowered N?
2. **A curly apostrophe makes another person.** Tonight has `O'Neil`, and the season's one night has Ann
   against `O’Neil`, as a phone would type it. That night isn't counted for O'Neil, so Ann sits out in
   their place. In the scores, two of O'Neil's three games typed that way take the rating from 55 to 30.
   Should the two apostrophes be alike?
3. **A slip in a redo counts the night twice.** `--save Mon`, `--save mon` and `--save "Mon "` save three
   nights, so the streaks and last night's teams come from lineups that nobody played. Likewise, a slip
   in the path of `--season` starts a new season if there's a `--save`, with every streak at 0. Should
   either get a warning?
4. **Two friends can look the same in the report.** `Ann` with a Latin A and `Аnn` with a Cyrillic one are
   both accepted, and are printed on opposite sides. This is unlikely to happen by accident.

### What's called proved
In a scratch copy, four slips were made together, and all 235 claims were still proved: printing the old
draft's gap as `Rating gap`, giving the old script no scores, taking a night's `red` for its `out` when
counting streaks, and leaving `out` out of the checks on a season's names. The committed code has none
of them. README.md now says that those jobs are only tested.
