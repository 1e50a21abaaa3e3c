fn team_of(ids: [FriendId]) -> Team {
  var team = Team.empty()
  for id in ids { team = team.plus(id) }
  team
}

test "teams agree with lists of their members" (first: List<FriendId>, second: List<FriendId>) {
  (a, b) = (team_of(first), team_of(second))
  for id in 0..max_friends { expect a.has(id) == first.has(id) }
  expect a.is_apart_from(b) == first.all(id => not second.has(id))
  expect a.comes_before(b) == (Int(first.min() else 16) <= Int(second.min() else 16))
}
