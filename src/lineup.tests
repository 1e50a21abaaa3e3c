import ./night { Friend, Role }

// Bo won't heal, and Cy and Di want to stay together.
const five = Night {
  roles: [Role { name: "tank", seats: 1 }, Role { name: "healer", seats: 1 }],
  friends: [
    Friend { name: "Ann", party: 0 },
    Friend { name: "Bo", party: 1, refused: [1] },
    Friend { name: "Cy", party: 2 },
    Friend { name: "Di", party: 2 },
    Friend { name: "Ed", party: 4 },
  ],
}

const red_tank: Place = :plays(:red, 0)
const red_healer: Place = :plays(:red, 1)
const blue_tank: Place = :plays(:blue, 0)
const blue_healer: Place = :plays(:blue, 1)

test "a lineup that keeps every rule has no fault" {
  expect find_fault(five, [red_healer, red_tank, blue_tank, blue_healer, :sits_out]) is none
}

test "nobody is left out of a lineup" {
  expect find_fault(five, [red_healer, red_tank, blue_tank, blue_healer]) == :wrong_size
}

test "nobody plays a refused role, or one that the game doesn't have" {
  expect find_fault(five, [red_tank, red_healer, blue_tank, blue_healer, :sits_out]) == :miscast(1)
  expect find_fault(five, [red_healer, red_tank, blue_tank, blue_healer, :plays(:red, 2)])
    == :miscast(4)
}

test "a role has neither too few players nor too many" {
  expect find_fault(five, [:sits_out, red_tank, blue_tank, blue_healer, :sits_out])
    == :wrong_cover(:red, 1)
  expect find_fault(five, [red_healer, red_tank, blue_tank, blue_healer, blue_tank])
    == :wrong_cover(:blue, 0)
}

test "a party isn't split between the sides, or between a side and the bench" {
  expect find_fault(five, [blue_healer, red_tank, blue_tank, red_healer, :sits_out])
    == :parted(2, 3)
  expect find_fault(five, [red_healer, red_tank, blue_tank, :sits_out, blue_healer])
    == :parted(2, 3)
}
