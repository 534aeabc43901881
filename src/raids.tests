// Days 2 to 5 of the first thousand seasons.
fn many_plans() -> List<List<Raid>> {
  List.filled_by(4000, index => plan_later_day(u32(index / 4), 2 + index % 4))
}

fn check_plan(raids: [Raid]) {
  expect raids.size == 4 and raids.count(raid => raid.species is :jackal) == 2
  for index, raid in raids {
    expect (raid.at.x is 0 | 25 or raid.at.y is 0 | 15) and 2 <= raid.turn <= 20
    expect index == 0 or raid.turn >= raids[index - 1].turn + 3
  }
}

test "a later day brings two jackals and two hawks from the edge, well apart" (number: u32) {
  for day in 2..=5 { check_plan(plan_later_day(number, day)) }
}

test "each of the four comes at every time that leaves room for the others" {
  plans = many_plans()
  for raids in plans { check_plan(raids) }
  for index, span in [(2, 11), (5, 14), (8, 17), (11, 20)] {
    turns = Set.of(plans.map(raids => raids[index].turn)).keys()
    expect turns.min() == span.0 and turns.max() == span.1 and turns.size == 10
  }
}

test "the kinds come in every order and from all round the edge, and no day repeats another" {
  plans = many_plans()
  expect Set.of(plans.map(raids => raids.map(raid => raid.species.name).join(" "))).size == 6
  expect Set.of(plans.flat_map(raids => raids.map(raid => raid.at))).size == 80
  expect Set.of(plans.map(raids => "{raids}")).size == plans.size
}
