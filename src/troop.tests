import ./pictures { at, ground_from }

test "the troop starts a season on six cells around the first burrow" {
  troop = Troop.on_first_day(ground_from("\n.^3.....3"))
  expect troop.meerkats.all(
    meerkat => meerkat.at.touches(at(2, 1)) and troop.ground.is_open(meerkat.at)
  )
  expect Set.of(troop.meerkats.map(meerkat => meerkat.at)).size == 6
}
