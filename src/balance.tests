// Plays whole days and seasons by fixed plans, to check that the game rewards keeping watch. A plan
// uses only what the screen shows.
import ./cell { Cell, all_cells }
import ./day { Day }
import ./meerkat { Job }
import ./season { Season }
import ./sight
import ./tally { Tally }
import ./troop { Member, Troop, members, pace }

type Plan =
  | dig_regardless     // Nobody watches.
  | hide_at_every_cry  // Nobody watches, and everyone hides until the danger must have passed.
  | take_turns_watching

fn order(edit troop: Troop, who: Member, job: Job, near: Cell) {
  // A plan carries on without a meerkat who can't obey.
  troop.give_order(who, job, near) catch _ {}
}

fn dig_nearby(edit troop: Troop) {
  troop.resume_work()
  for who in members {
    meerkat = troop.meerkats[who]
    if meerkat.order.job is :wait { order(edit troop, who, :dig, meerkat.start) }
  }
}

fn hide(edit troop: Troop) {
  for who in members { troop.bolt(who) }
}

// Grubs that are in earshot of the post, where nothing can creep up unseen.
fn safe_grubs(troop: Troop, post: Cell) -> List<Cell> {
  all_cells.filter(cell => {
    troop.ground.grubs_at(cell) > 0
      and sight.can_hear(post, cell)
      and cell.neighbors().all(next => sight.can_see(troop.ground, post, next))
  })
}

// Weighs the food that a mound guards against the walk to it.
fn best_post(troop: Troop) -> Cell {
  mounds = all_cells.filter(cell => troop.ground.terrain_at(cell) is :mound)
  mounds.max_by(post => {
    food = min(safe_grubs(troop, post).sum(cell => troop.ground.grubs_at(cell)), 12)
    6 * food - troop.meerkats.sum(meerkat => meerkat.start.distance_squared(post).isqrt())
  }) else panic("every map has mounds")
}

fn watch_and_dig(edit troop: Troop) {
  troop.resume_work()
  post = best_post(troop)
  present = members.filter(who => troop.meerkats[who].is_in_the_open())
  sentry = present.max_by(who => {
    meerkat = troop.meerkats[who]
    is_near = meerkat.start.is_within(pace, post)
    meerkat.belly + (if is_near { 8 } else { 0 })
  }) else return

  order(edit troop, sentry, :watch, post)
  for who in present {
    meerkat = troop.meerkats[who]
    if who == sentry or (meerkat.is_sentry() and meerkat.at == post) { continue }
    free = safe_grubs(troop, post).filter(cell => {
      not troop.meerkats.any(other => other.name != meerkat.name and other.order.at == cell)
    })

    order(
      edit troop,
      who,
      :dig,
      free.min_by(cell => cell.distance_squared(meerkat.start)) else post,
    )
  }
}

// Returns the day at dusk.
fn play(plan: Plan, take dawn: Day) -> Day {
  var day = dawn, danger_turns = 0
  while not day.is_over() {
    danger_turns -= 1
    for item in day.news {
      if item is :arrived(species, _) { danger_turns = max(danger_turns, species.patience) }
    }

    match plan {
      :dig_regardless => dig_nearby(edit day.troop)
      :hide_at_every_cry => if danger_turns > 0 {
        hide(edit day.troop)
      } else {
        dig_nearby(edit day.troop)
      }
      :take_turns_watching => if day.seen_predators().is_empty() {
        watch_and_dig(edit day.troop)
      } else {
        hide(edit day.troop)
      }
    }

    _ = day.end_turn()
  }

  day
}

fn tallies(plan: Plan) -> List<Tally> {
  List.filled_by(40, number => Tally.of(play(plan, Day.first(u32(number))).troop))
}

test "a troop with no sentry loses most of its number" {
  expect tallies(:dig_regardless).all(tally => tally.chased_away >= 3)
}

test "a troop that hides from every cry goes hungry" {
  expect tallies(:hide_at_every_cry).all(tally => tally.fed == 0)
}

test "taking turns on watch feeds most of the troop, but a perfect day takes more thought" {
  days = tallies(:take_turns_watching)
  expect days.sum(tally => tally.fed) >= 4 * days.size
  expect 1 <= days.count(tally => tally.fed == 6) <= days.size / 2
}

// How many were fed on each of the five days, over forty seasons.
fn fed_by_day(plan: Plan) -> [Int; 5] {
  var fed = [0; 5]
  for number in 0..40 {
    var season = Season.new(u32(number))
    while not season.is_over() { season.keep(play(plan, season.dawn)) }
    for day, dusk in season.dusks { fed[day] += Tally.of(dusk).fed }
  }

  fed
}

test "on every day of a season, taking turns on watch feeds more than ignoring or hiding" {
  set_time_limit(120s)
  watching = fed_by_day(:take_turns_watching)
  for other in [fed_by_day(:dig_regardless), fed_by_day(:hide_at_every_cry)] {
    for day in 0..5 { expect watching[day] > other[day] }
  }
}
