import ./pictures { at, troop_from }

test "a jackal closes three cells a turn on the nearest meerkat, and a hawk five" {
  var troop = troop_from("..........A.B")
  var jackal = Predator.new(:jackal, at(0, 0)), hawk = Predator.new(:hawk, at(0, 0))
  expect jackal.hunt(edit troop, []) is none and jackal.at == at(3, 0)
  expect hawk.hunt(edit troop, []) is none and hawk.at == at(5, 0)
}

test "once it's seen, a jackal slows to two cells a turn, and a hawk to three" {
  var troop = troop_from("..........A")
  var jackal = Predator.new(:jackal, at(0, 0)), hawk = Predator.new(:hawk, at(0, 0))
  jackal.be_spotted()
  hawk.be_spotted()
  expect jackal.hunt(edit troop, []) is none and jackal.at == at(2, 0)
  expect hawk.hunt(edit troop, []) is none and hawk.at == at(3, 0)
}

test "an unseen jackal hunts for eight turns, and a hawk for five" {
  expect Predator.new(:jackal, at(0, 0)).patience == 8
  expect Predator.new(:hawk, at(0, 0)).patience == 5
}

test "a predator chases away one meerkat, and that ends its hunt" {
  var troop = troop_from("...AB"), hawk = Predator.new(:hawk, at(0, 0))
  expect hawk.hunt(edit troop, []) == :chased(:asha, :hawk) and hawk.patience == 0
  expect troop.meerkats[0].state is :chased_away and troop.meerkats[1].state is :out
  expect troop.give_order(0, :wait, at(0, 0)) fails :chased_away
}

test "a meerkat in a burrow is passed over" {
  var troop = troop_from(".1A.B"), hawk = Predator.new(:hawk, at(0, 0))
  troop.bolt(0)
  expect hawk.hunt(edit troop, []) == :chased(:bongo, :hawk)
    and troop.meerkats[0].state is :hiding(_)
}

test "a runner who is caught gives up its place" {
  var troop = troop_from("A.......1"), hawk = Predator.new(:hawk, at(0, 0))
  troop.bolt(0)
  expect hawk.hunt(edit troop, []) == :chased(:asha, :hawk) and troop.room_in(0) == 1
}

test "a jackal keeps to the scrub where a hawk comes straight on" {
  var troop = troop_from("\n.####\n.......^A")
  var jackal = Predator.new(:jackal, at(0, 2)), hawk = Predator.new(:hawk, at(0, 2))
  troop.give_order(0, :watch, at(0, 0))
  expect jackal.next_step(troop.ground, troop.posts(), at(7, 2)) == at(1, 1)
  expect hawk.next_step(troop.ground, troop.posts(), at(7, 2)) == at(1, 2)
}
