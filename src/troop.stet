// The six meerkats, and the ground that they're on.
part orders, meals, refuge, recall, night, proofs/shelter, proofs/running

import ./cell { Cell, all_cells }
import ./ground { Ground }
import ./meerkat { Job, Meerkat, Order }
import ./news { News }
import ./refusal { Refusal }
import ./sight

pub const troop_size = 6
pub type Member = Int where 0 <= it < troop_size
pub const members: List<Member> = [0, 1, 2, 3, 4, 5]

// How far a meerkat walks in a turn.
pub const pace = 4

pub type Troop {
  pub readonly ground: Ground,
  pub readonly meerkats: [Meerkat; troop_size],
  orders_given: Size = 0,
  // What u goes by. It's none while a turn is being played, when nothing can be taken back.
  memory: TurnMemory?,
}
  // No burrow exceeds its capacity, counting those inside and those on their way.
  claim every burrow in 0..@ground.burrows.size {
    @meerkats.count(meerkat => meerkat.refuge() == some(burrow)) <= @ground.burrows[burrow].capacity
  }
  // The burrows can take the whole troop at once.
  claim @ground.shelter() >= troop_size
  // Nobody has a place in a burrow that isn't on the map.
  claim every meerkat in @meerkats {
    if meerkat.refuge() is some(burrow) { burrow < @ground.burrows.size }
  }
  // Whoever is said to be in a burrow really is there.
  claim every meerkat in @meerkats {
    if meerkat.state is :hiding(burrow) { meerkat.at == @ground.burrows[burrow].at }
  }
  // Whoever has had no order since it woke is still in the burrow where it slept.
  claim every meerkat in @meerkats {
    if meerkat.awaits_first_order() {
      meerkat.state is :hiding(_) and meerkat.order.at == meerkat.at
    }
  }
  // Only a mound is ever watched from, since a sentry stands where it was sent.
  claim every meerkat in @meerkats {
    if meerkat.order.job is :watch { @ground.terrain_at(meerkat.order.at) is :mound }
  }
  // Each of the six is here once, so a name is enough to tell them apart.
  claim every who in 0..troop_size { Int(@meerkats[who].name) == who }
  // Orders, walks and alarms neither feed anyone nor make them hungry, and leave the ground alone.
  claim every method except [play_turn, work] {
    @ground == old @ground
      and every who in 0..troop_size { @meerkats[who].has_fared_as((old @meerkats)[who]) }
  }
  // Nor do they put up a sentry who has no food left to lose.
  claim every method except [play_turn, work] {
    every who in 0..troop_size {
      if @meerkats[who].would_watch_for_free() { (old @meerkats)[who].would_watch_for_free() }
    }
  }
  // Only the player or a predator can take a meerkat's burrow from it.
  claim every method except [give_order, bolt, resume_work, take_back, put_back, chase_away] {
    every who in 0..troop_size { @meerkats[who].keeps_cover_of((old @meerkats)[who]) }
  }
  // An order is never numbered ahead of the next one.
  claim every meerkat in @meerkats { meerkat.order.number <= @orders_given }
  // An older order never takes a watch from the last one sent to a mound.
  claim every method except [give_order, send_foraging, take_back, put_back] {
    every who in 0..troop_size { @keeps_watch_of(old self, who) }
  }
  // Only the player posts a sentry.
  claim every method except [give_order, take_back, put_back] {
    every who in 0..troop_size {
      order = @meerkats[who].order
      order.job is not :watch or order == (old @meerkats)[who].order
    }
  }
  // Nobody is left beside a free place that it could be on, except while a turn is being played,
  // or if it's been put back there.
  claim every pub method except [scatter, dash, chase_away, take_back] {
    if (old self).keeps_nobody_waiting() { @keeps_nobody_waiting() }
  }
  // Only a predator chases anyone away, and that's for the rest of the day.
  claim every method except [chase_away] {
    every who in 0..troop_size {
      (@meerkats[who].state is :chased_away) == ((old @meerkats)[who].state is :chased_away)
    }
  }
  // Going back to how it was found would keep a meerkat within all of those rules.
  claim every who in 0..troop_size {
    if @memory is some(memory) {
      was = memory.found[who]
      now = @meerkats[who]
      was.name == now.name
        and was.has_fared_as(now)
        and not was.would_watch_for_free()
        and was.order.number <= @orders_given
        and (was.order.job is not :watch or @ground.terrain_at(was.order.at) is :mound)
        and (if was.awaits_first_order() { was.state is :hiding(_) and was.order.at == was.at })
        and (if was.refuge() is some(burrow) { burrow < @ground.burrows.size })
        and (if was.state is :hiding(burrow) { was.at == @ground.burrows[burrow].at })
    }
  }
  // No order, and no taking one back, changes how they were found.
  claim every method except [begin_turn, play_turn, chase_away] {
    every who in 0..troop_size { @found(who) == (old self).found(who) }
  }
  // Every order has to bring the memory of reliefs up to date, which `finish_order` does.
  claim every pub method except [scatter] {
    if (old self).remembers_no_stale_relief() { @remembers_no_stale_relief() }
  }

// The meerkats take the first six of `places`.
pub fn Troop.new(ground: Ground, places: [Cell]) -> Troop {
  require places.size >= troop_size
  proved require ground.shelter() >= troop_size

  claim result.charges_for_watching() and result.keeps_nobody_waiting()
  claim result.has_nothing_to_take_back()

  meerkats = [
    Meerkat.new(:asha, places[0]),
    Meerkat.new(:bongo, places[1]),
    Meerkat.new(:cleo, places[2]),
    Meerkat.new(:dune, places[3]),
    Meerkat.new(:ebo, places[4]),
    Meerkat.new(:fig, places[5]),
  ]
  Troop { ground, meerkats, memory: TurnMemory { found: meerkats } }
}

// The troop starts a season in the open, around the first burrow. Later days start `after_night`.
pub fn Troop.on_first_day(ground: Ground) -> Troop {
  proved require ground.shelter() >= troop_size

  home = ground.burrows[0].at
  around =
    all_cells.filter(cell => ground.is_open(cell)).sorted_by(cell => cell.distance_squared(home))
  Troop.new(ground, around)
}

// Where the sentries stand.
pub fn Troop.posts(self) -> List<Cell> {
  claim every post in result { @ground.terrain_at(post) is :mound }

  @meerkats.filter(meerkat => meerkat.is_sentry()).map(meerkat => meerkat.at)
}

// Who is on this cell, in the open.
pub fn Troop.standing_at(self, cell: Cell, ignoring: [Member] = []) -> Member? {
  members.first_where(
    who => @meerkats[who].at == cell and @meerkats[who].is_in_the_open() and not ignoring.has(who)
  )
}

// Who has been sent to this cell, whether or not it has got there.
fn Troop.sent_to(self, cell: Cell, ignoring: [Member]) -> Member? {
  members.first_where(who => {
    @meerkats[who].order.at == cell
      and @meerkats[who].state is not :chased_away
      and not ignoring.has(who)
  })
}

// Everyone sets off from where the last turn left them.
pub fn Troop.begin_turn(edit self) -> List<News> {
  claim @charges_for_watching()
  claim @keeps_nobody_waiting()
  claim @has_nothing_to_take_back()

  claim every item in result { item is not :alarm(_, _) }

  // Whoever is said to go looking for food is out.
  claim every item in result {
    if item is :too_hungry(name) { @meerkats[Int(name)].state is :out }
  }

  // Runners run on, and nobody else takes fright.
  claim every who in 0..troop_size {
    before = (old @meerkats)[who]
    if before.state is :fleeing(_) {
      @has_run_from(who, before.at)
    } else {
      @meerkats[who].state == before.state
    }
  }

  for who in 0..troop_size { @meerkats[who].start = @meerkats[who].at }
  var news = List<News>()
  for who in 0..troop_size {
    invariant every done in 0..who { not @meerkats[done].would_watch_for_free() }
    invariant @keeps_watches_of(old self)
    invariant every item in news {
      if item is :too_hungry(name) { (old @meerkats)[Int(name)].state is :out }
    }

    if @reconsider(who) is some(item) { news.push(item) }
  }

  for who in 0..troop_size {
    invariant @charges_for_watching()
    invariant @keeps_watches_of(old self)
    invariant every any_one in 0..troop_size {
      before = (old @meerkats)[any_one]
      if any_one < who and before.state is :fleeing(_) {
        @has_run_from(any_one, before.at)
      } else {
        @meerkats[any_one].state == before.state and @meerkats[any_one].start == before.at
      }
    }

    @walk(who)
  }

  @close_up()
  @memory = TurnMemory { found: @meerkats }
  news
}

// The player's orders are final, and everyone spends the turn on them.
pub fn Troop.play_turn(edit self) {
  @memory = none
  @work()
}

// Nothing has changed since `before`, except that some who were in the open may be chased away.
pub spec fn Troop.is_what_remains_of(self, before: Troop) -> Bool {
  @ground == before.ground and every who in 0..troop_size {
    was = before.meerkats[who]
    @meerkats[who] == was
      or (was.state is :out | :fleeing(_)
        and @meerkats[who] == Meerkat { ..was, state: :chased_away })
  }
}

// The same, but for the grubs that have been eaten and the bellies.
pub spec fn Troop.is_as_left_in(self, before: Troop) -> Bool {
  @ground.terrain == before.ground.terrain
    and @ground.burrows == before.ground.burrows
    and every who in 0..troop_size {
      was = before.meerkats[who]
      @meerkats[who].is_placed_as(was)
        or (was.state is :out | :fleeing(_) and @meerkats[who].state is :chased_away)
    }
}

// The meerkat is out of the game until dusk, and any place that it had in a burrow is free again.
pub fn Troop.chase_away(edit self, who: Member) {
  // Nobody is chased out of a burrow.
  proved require @meerkats[who].is_in_the_open()

  claim @meerkats[who] == Meerkat { ..(old @meerkats)[who], state: :chased_away }
  claim every other in 0..troop_size { other == who or @meerkats[other] == (old @meerkats)[other] }

  @meerkats[who].state = :chased_away
}
