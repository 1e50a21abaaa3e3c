# Reviews

## 2027-01-07, after `--close-enough` (232da71)
**No bug found.** All of this was tried on the built program.

- 2,382 runs on random nights of up to eight friends, with ties, wishes, saved seasons and N from 0 to
  800, against a new model that tries every lineup. The ratings, the old draft, the lineup's rank and the
  saved file all agreed.
- 1,250 hard nights of sixteen friends, 839 of them with a thousand nights and `--close-enough`. The
  slowest took 2.3 s, and the largest 140 MB. Half a million scores took 4 s.
- Seasons that are cut short, empty, doubled, linked, piped in, or edited during a run; 24 saves at once;
  60 signals around the time of a save; and a full or closed output. No saved night was lost.
- Odd values of N, repeated JSON keys, awkward names, and 25 untidy score files beside the old script.

### For the owner to decide
README.md or NOTES.md allows each of these, but they could hurt, and none gives a warning.

1. **The old draft can cancel `--close-enough`** (the open question in NOTES.md). Take one tank a side,
   and the scores Ann 2, Bo 2 and Cy 1. With `--close-enough 800` and a season, Ann played Bo and Cy sat
   out on all five nights that were saved. The ticket alone would have them take turns, at a gap of 25,
   but the old draft's gap is 0, and SPEC.md promises no wider. That limit changed the answer in 70 of
   the 1,319 random runs that had a lineup and an N above 0. Should N override it, or should the
   command say when it has lowered N?
2. **A curly apostrophe makes another person.** Tonight has `O'Neil`, and the season's one night has Ann
   against `O’Neil`, as a phone would type it. That night isn't counted for O'Neil, so Ann sits out in
   their place. In the scores, two of O'Neil's three games typed that way take the rating from 55 to 30.
   Should the two apostrophes be alike?
3. **A slip in a redo counts the night twice.** `--save Mon`, `--save mon` and `--save "Mon "` save three
   nights, so the streaks and last night's teams come from lineups that nobody played. Likewise, a slip
   in the path of `--season` starts a new season if there's a `--save`, with every streak at 0. Should
   either get a warning?
4. **Two friends can look the same in the report.** `Ann` with a Latin A and `Аnn` with a Cyrillic one are
   both accepted, and are printed on opposite sides. This is unlikely to happen by accident.

### What's called proved
In a scratch copy, four slips were made together, and all 235 claims were still proved: printing the old
draft's gap as `Rating gap`, giving the old script no scores, taking a night's `red` for its `out` when
counting streaks, and leaving `out` out of the checks on a season's names. The committed code has none
of them. README.md now says that those jobs are only tested.

## 2027-01-07, a second look (1ebf260)
**No bug found.** This looked where the review above didn't, again on the built program.

- 1,012 nights of sixteen friends, each changed toward whatever ran slowest, in both searches. The
  slowest took 3.3 s, with four running at once. Each report's ratings, streaks and last lines, and each
  saved night, agreed with a separate count. That covers the printing that's only tested.
- 2,000 small nights with many wishes. Whether there's a lineup, the reason if not, and who is named in a
  warning all followed NOTES.md, and a run with no lineup never changed the season.
- 17 whole seasons of up to 60 nights, saved a night at a time, to see who sits out in the long run.
- 27 ways to write a score and 31 odd score files, beside the old script; 32 pairs of awkward names; three
  million scores (33 s); and a season of 100,000 nights (1 s).
- An option in place of a value, odd paths, a season that's one of the other two files, hard and dangling
  links, `flock`, limits on file size, and closed standard streams. No saved night was lost.
- Starting it through a link, with no environment, and with Python's variables set or stray modules
  nearby. The answer never changed.

### For the owner to decide
Each of these follows the rules as written, and none gives a warning.

1. **Wishes can bench a friend every night, and nobody is told why.** Take two players a side, and Ann, Bo,
   Cy, Di and Ed, with Ann and Bo together, and Cy and Di together. Ed sat out 20 nights of 20, even with
   `--close-enough 800`, since no legal lineup has him play. So did Ann and Bo, of six friends, when they
   asked to stay together, a side had one tank and one healer, and both refused healer. Only a party that
   outnumbers a side gets a warning. Should anyone who can't play in any legal lineup get one?
2. **Taking turns doesn't even out over a season.** A streak forgets all but the last time on the bench,
   and ties keep falling on the same friends. With fourteen friends of equal scores and four a side, the
   last six listed each sat out 30 nights of 60, and the first three 20. With varied scores and
   `--close-enough 10`, it ran from 10 to 15 nights of 30. Should a tie go by nights sat out in all?
3. **Sixteen friends with four a side become two groups that never meet.** With `--close-enough 10`, the
   first night's bench played the second, and so on, for all 30 nights of three seasons. The largest sum
   of streaks asks for just that. Is it wanted?
4. **A role that you've never played can be your favorite.** It's rated 50, so it's the best role of anyone
   who is below average in the rest. With the tank scores Ann 1, Bo 9, Cy 2 and Di 8, healer scores of 5
   for just Bo and Di, and `--close-enough 800`, Ann and Cy heal, and the report says `4 of 4`.
5. **A score with a blank name or role is accepted,** as a spreadsheet's merged cells would give. After
   the rows `Ann,tank,9` and `Bo,tank,5`, the row `Bo,tank,100` rates both 50. As `,tank,100` it gives Ann
   50 and Bo 33, and as `Bo,,100` Ann 62 and Bo 38. The old script does the same. Should it get a warning?
6. **A new season can only be read by whoever saved it.** Its mode is 600, even with a umask of 002, which
   matters if friends share a folder. Later saves keep whatever mode it's given.

Two smaller things. If the program is renamed `fair-sides`, it exits with 2 until main.foreign is renamed
too, as its message explains. Under `ulimit -f 64`, the call to Python panics, and the season is unchanged.
