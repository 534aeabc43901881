// Plays days and seasons with random orders, and checks the rules in NOTES.md after each one.
import random { Rng }
import ./cell { Cell, all_cells }
import ./day { Day }
import ./meerkat { Job, Meerkat, Order }
import ./ground { Ground }
import ./season { Season }
import ./shading { shade_at }
import ./troop { Member, Troop, members }

fn distance_squared(a: Cell, b: Cell) -> Int { (a.x - b.x).pow(2) + (a.y - b.y).pow(2) }

// `sent` lists the meerkats who have been given orders, with the latest last.
fn give_random_order(
  edit troop: Troop,
  edit sent: List<Member>,
  edit turn: TurnSoFar,
  edit rng: Rng,
) {
  who = Member(rng.below(6))
  near = if rng.chance(0.8) { troop.meerkats[who].at } else { all_cells[rng.below(all_cells.size)] }
  before = troop
  match rng.below(8) {
    0 => {
      troop.bolt(who)
      turn.reliefs.retain(relief => relief.sentry != who)
    }
    1..=2 => {
      troop.resume_work()
      check_sleepers(before, troop)
    }
    else => {
      job = [Job.wait, :dig, :watch][rng.below(3)]
      troop.give_order(who, job, near) catch _ {
        expect troop == before
        return
      }

      expect troop.meerkats[who].order.job == job
      sent.push(who)
      turn.reliefs.retain(relief => relief.sentry != who)
    }
  }

  turn.note_reliefs(before, troop)
  check_watches(before, troop, sent)
}

// What the player would have to remember, to do the work of u by hand.
data TurnSoFar { found: Troop, earlier_orders: Size, reliefs: List<Relief> = [] }
data Relief { sentry: Member, newcomer: Member }

fn TurnSoFar.note_reliefs(edit self, before: Troop, after: Troop) {
  for sentry in members {
    was = @found.meerkats[sentry]
    if not was.is_sentry() or before.meerkats[sentry].at != was.at { continue }
    for newcomer in members {
      if newcomer != sentry and after.meerkats[newcomer].at == was.at {
        @reliefs.push(Relief { sentry, newcomer })
      }
    }
  }
}

// Whether the six could be like this, with a cell, a job and any place in a burrow for each.
fn has_room_for_all(ground: Ground, meerkats: [Meerkat]) -> Bool {
  present = meerkats.filter(meerkat => meerkat.state is not :chased_away)
  cells = present.filter(meerkat => meerkat.state is not :hiding(_)).map(meerkat => meerkat.at)
  jobs = present.map(meerkat => meerkat.order.at).filter(cell => ground.is_open(cell))
  for index, burrow in ground.burrows {
    if present.count(meerkat => meerkat.refuge() == some(index)) > burrow.capacity { return false }
  }

  Set.of(cells).size == cells.size and Set.of(jobs).size == jobs.size
}

fn without_number(meerkat: Meerkat) -> Meerkat {
  Meerkat { ..meerkat, order: Order { ..meerkat.order, number: 0 } }
}

// Checks a u against a slow reading of the rule, and returns those who went back.
fn check_take_back(edit troop: Troop, turn: TurnSoFar, who: Member) -> List<Member> {
  before = troop
  found = turn.found.meerkats
  var going: List<Member> = [who], wanted = copy before.meerkats
  for relief in turn.reliefs {
    if relief.newcomer == who and before.meerkats[who].at == found[relief.sentry].at {
      going.push(relief.sentry)
    }
  }

  for one in going { wanted[one] = found[one] }
  looks_the_same = without_number(before.meerkats[who]) == without_number(found[who])
  troop.take_back(who) catch refusal {
    expect troop == before and (refusal is :nothing_to_take_back) == looks_the_same
    expect looks_the_same or not has_room_for_all(troop.ground, wanted)
    return []
  }

  if looks_the_same {
    expect found[who].order.job is :watch and found[who] != before.meerkats[who]
  }

  expect has_room_for_all(troop.ground, troop.meerkats) and troop.ground == before.ground
  for one in members {
    now = troop.meerkats[one]
    expect now == wanted[one]
      or (wanted[one] != found[one] and now == Meerkat { ..wanted[one], at: now.order.at })
  }

  going
}

fn take_back_at_random(
  edit troop: Troop,
  edit sent: List<Member>,
  edit turn: TurnSoFar,
  edit rng: Rng,
) {
  gone_back = check_take_back(edit troop, turn, Member(rng.below(6)))
  turn.reliefs.retain(relief => not gone_back.has(relief.sentry))
  this_turn = sent.split_off(turn.earlier_orders)
  sent += this_turn.filter(who => not gone_back.has(who))
}

// Those who are still as they woke come out idle, next to their burrows.
fn check_sleepers(before: Troop, after: Troop) {
  for who, was in before.meerkats {
    now = after.meerkats[who]
    expect now.refuge() is none
    if was.state is not :hiding(_) or was.order.at != was.at { continue }
    expect now.is_at_work()
      and now.order.job is :wait
      and 1 <= distance_squared(was.at, now.at) <= 2
    expect after.meerkats.count(other => other.state is :out and other.order.at == now.at) == 1
  }
}

// Only hunger, its own next order, or one who was sent to the mound after it ends a meerkat's
// watch.
fn check_watches(before: Troop, after: Troop, sent: [Member]) {
  for who in members {
    was = before.meerkats[who].order
    now = after.meerkats[who]
    if was.job is not :watch or now.order == was or now.belly == 0 { continue }
    if now.order.number > was.number { continue }
    last = sent.find_last_where(other => other == who) else panic("only the player posts a sentry")
    expect sent[last + 1..].any(other => {
      after.meerkats[other].is_sentry() and after.meerkats[other].at == was.at
    })
  }
}

// Tries a bolt on a copy of the troop, whatever the meerkat is in the middle of.
fn check_bolt(before: Troop, who: Member) {
  var after = copy before
  after.bolt(who)
  was = before.meerkats[who]
  now = after.meerkats[who]
  if was.state is :hiding(_) | :chased_away {
    expect after == before
    return
  }

  check_positions(after)
  chosen = now.refuge() else panic("the meerkat has no burrow to run for")
  gap = distance_squared(was.start, before.ground.burrows[chosen].at)
  expect distance_squared(now.at, before.ground.burrows[chosen].at) < gap or now.state is :hiding(_)
  for index, burrow in before.ground.burrows {
    taken = before.meerkats.count(other => other.name != was.name and other.refuge() == some(index))
    if taken == burrow.capacity { continue }
    other_gap = distance_squared(was.start, burrow.at)
    expect gap <= other_gap
    if other_gap <= 16 { expect now.state is :hiding(_) }
    if other_gap == gap and was.state == :fleeing(index) { expect chosen == index }
  }
}

// This goes by where the meerkats are, and not by the places that they're said to have. Only those
// in `left_waiting` may be beside a free place.
fn check_positions(troop: Troop, left_waiting: [Meerkat] = []) {
  present = troop.meerkats.filter(meerkat => meerkat.state is not :chased_away)
  for meerkat in present {
    crowd = present.count(other => other.at == meerkat.at)
    if troop.ground.burrows.first_where(burrow => burrow.at == meerkat.at) is some(burrow) {
      expect crowd <= burrow.capacity and meerkat.state is :hiding(_)
    } else {
      expect crowd == 1 and meerkat.state is not :hiding(_)
    }

    expect distance_squared(meerkat.start, meerkat.at) <= 16
    if meerkat.is_sentry() { expect troop.ground.terrain_at(meerkat.at) is :mound }
    if meerkat.state is :out and distance_squared(meerkat.start, meerkat.order.at) <= 16 {
      expect left_waiting.has(meerkat) or present.any(other => other.at == meerkat.order.at)
    }
  }
}

fn check_meal(before: Meerkat, after: Meerkat) {
  if before.is_sentry() { expect after.belly < before.belly }
  if after.belly > before.belly { expect after.grubs_eaten == before.grubs_eaten + 1 }
  if before.is_digging() {
    expect after.belly == before.belly + if before.belly <= 17 { 3 } else { -1 }
  }
}

// `before` is when the turn was ended, `danger` is what the DANGER screen shows, and `after` is
// when the player next gives orders.
fn check_danger(before: Day, danger: Day, after: Day) {
  ground = before.troop.ground
  posts = before.troop.posts()
  for index, was in before.predators {
    if was.mood is not :stalking { continue }
    now = danger.predators[index]
    var crossed = copy now.trail[was.trail.size..]
    if now.mood is :pounced { crossed.push(now.at) }
    expect crossed.all(cell => shade_at(ground, posts, cell) is :dark | :earshot_only)
  }

  callers = posts.filter(post => {
    danger.predators.any(
      predator => shade_at(ground, [post], predator.at) is :watched_only | :guarded
    )
  })

  expect danger.news.any(item => item is :alarm(_, _)) == not callers.is_empty()
  for who in members {
    was = danger.troop.meerkats[who]
    now = after.troop.meerkats[who]
    if was.state is not :out { continue }
    expect (now.state is not :out) == callers.any(post => distance_squared(post, was.at) <= 36)
    chosen = now.refuge() else continue
    gap = distance_squared(was.at, ground.burrows[chosen].at)
    expect distance_squared(now.at, ground.burrows[chosen].at) < gap
    for index, burrow in ground.burrows {
      if distance_squared(was.at, burrow.at) >= gap { continue }
      expect after.troop.meerkats.count(other => other.refuge() == some(index)) == burrow.capacity
    }
  }
}

// The claims suppose that the ground leaves room to run, and this supposes nothing.
fn check_runner(before: Meerkat, after: Meerkat, troop: Troop) {
  :fleeing(burrow) = before.state else return
  if after.state is :chased_away { return }
  mouth = troop.ground.burrows[burrow].at
  expect after.refuge() == some(burrow)
  expect distance_squared(after.at, mouth) < distance_squared(before.at, mouth)
}

// Returns how many alarms there were.
fn play_at_random(number: u32) -> Int {
  var day = Day.first(number), rng = random.stream(number, 1)
  play_to_dusk(edit day, edit rng)
}

fn play_to_dusk(edit day: Day, edit rng: Rng) -> Int {
  var alarms = 0, sent = List<Member>()
  while not day.is_over() {
    var turn = TurnSoFar { found: day.troop, earlier_orders: sent.size }
    for _ in 0..rng.below(8) {
      earlier = day.troop
      give_random_order(edit day.troop, edit sent, edit turn, edit rng)

      // An order that does nothing doesn't bring in one whom u has left waiting.
      check_positions(day.troop, if day.troop == earlier { turn.found.meerkats[..] } else { [] })
      for who in members { check_bolt(day.troop, who) }
      for who in members {
        var trial = copy day.troop
        _ = check_take_back(edit trial, turn, who)
      }

      while rng.chance(0.3) {
        take_back_at_random(edit day.troop, edit sent, edit turn, edit rng)
      }

      check_positions(day.troop, turn.found.meerkats)
    }

    before = day
    if day.end_turn() is some(danger) {
      check_danger(before, danger.day, day)
      alarms += danger.day.news.count(item => item is :alarm(_, _))
    } else {
      // No predator stands on the ground that the player was shown as watched.
      posts = before.troop.posts()
      for predator in day.predators.filter(
        each_one => each_one.patience < each_one.species.patience
      ) {
        expect shade_at(day.troop.ground, posts, predator.at) is :dark | :earshot_only
      }
    }

    if not day.is_over() { check_positions(day.troop) }
    check_watches(before.troop, day.troop, sent)
    for who in members {
      check_meal(before.troop.meerkats[who], day.troop.meerkats[who])
      if not day.is_over() {
        check_runner(before.troop.meerkats[who], day.troop.meerkats[who], day.troop)
      }

      if before.troop.meerkats[who].state is :hiding(_) {
        expect day.troop.meerkats[who].state is :hiding(_)
      }
    }

    expect day.troop.ground.grubs.sum() + day.troop.meerkats.sum(meerkat => meerkat.grubs_eaten)
      == before.troop.ground.grubs.sum() + before.troop.meerkats.sum(meerkat => meerkat.grubs_eaten)
  }

  alarms
}

test "the rules hold whatever orders are given" (number: u32) { _ = play_at_random(number) }

test "those days have enough alarms to be worth checking" {
  expect List.filled_by(300, number => play_at_random(u32(number))).sum() >= 300
}

// Where each meerkat sleeps, by a slow reading of the rule. Of those who have yet to choose, the
// shortest way to a free place always goes next.
fn beds(dusk: Troop) -> List<Size?> {
  var chosen = dusk.meerkats.map(meerkat => meerkat.refuge())
  for is_chased_away in [false, true] {
    loop {
      var ways = List<(Int, Size, Size)>()
      for who, meerkat in dusk.meerkats {
        if chosen[who] is not none or (meerkat.state is :chased_away) != is_chased_away { continue }
        for index, burrow in dusk.ground.burrows {
          if chosen.count(bed => bed == some(index)) == burrow.capacity { continue }
          ways.push((distance_squared(meerkat.at, burrow.at), who, index))
        }
      }

      (_, who, index) = ways.min() else break
      chosen[who] = index
    }
  }

  chosen
}

fn check_night(first: Ground, dusk: Troop, dawn: Day) {
  check_positions(dawn.troop)
  expect dawn.troop.meerkats.map(meerkat => meerkat.refuge()) == beds(dusk)
  for who, was in dusk.meerkats {
    now = dawn.troop.meerkats[who]
    expect now.state is :hiding(_) and now.grubs_eaten == 0 and now.turns_watched == 0
    expect now.belly == if was.state is :chased_away or was.belly < 6 { 0 } else { was.belly - 6 }
  }

  for cell in all_cells {
    expect dusk.ground.grubs_at(cell) <= first.grubs_at(cell)
    missing = first.grubs_at(cell) - dusk.ground.grubs_at(cell)
    expect first.grubs_at(cell) - dawn.troop.ground.grubs_at(cell) == max(missing - 2, 0)
  }
}

fn play_season_at_random(number: u32) {
  first = Day.first(number)
  var season = Season.new(number), rng = random.stream(number, 1)
  expect season.dawn == first
  while not season.is_over() {
    var day = copy season.dawn
    _ = play_to_dusk(edit day, edit rng)
    season.keep(day)
    if not season.is_over() { check_night(first.troop.ground, day.troop, season.dawn) }
  }

  expect season.score()
    == members.sum(who => season.record_of(who).outcomes.count(day => day is :fed))
}

test "the rules hold through a season's days and nights" (number: u32) {
  set_time_limit(120s)
  play_season_at_random(number)
}
