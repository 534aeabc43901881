// Running for a burrow, and coming out again.
part of troop

// How many more can take shelter. A place is taken from the moment that someone sets off for it.
pub fn Troop.room_in(self, burrow: Size) -> Int {
  @ground.burrows[burrow].capacity - @meerkats.count(meerkat => meerkat.refuge() == some(burrow))
}

// While anyone is without a place, some burrow has room.
fn Troop.nearest_with_room(self, from: Cell) -> Size {
  proved require any meerkat in @meerkats { meerkat.refuge() is none }

  claim never panics
  claim result < @ground.burrows.size and @room_in(result) > 0
  claim every other in 0..@ground.burrows.size {
    if @room_in(other) > 0 { @distance_to(result, from) <= @distance_to(other, from) }
  }

  var nearest: Size? = none
  for burrow in 0..@ground.burrows.size {
    invariant every other in 0..burrow {
      if @room_in(other) > 0 {
        nearest is some(best) and @distance_to(best, from) <= @distance_to(other, from)
      }
    }

    if @room_in(burrow) <= 0 { continue }
    if nearest is some(best) and @distance_to(best, from) <= @distance_to(burrow, from) { continue }
    nearest = burrow
  }

  proof some_burrow_has_room(self)
  nearest else never
}

fn Troop.distance_to(self, burrow: Size, from: Cell) -> Int {
  from.distance_squared(@ground.burrows[burrow].at)
}

// Picks a burrow for everyone in the open who hears a call from one of `callers`.
pub fn Troop.scatter(edit self, callers: [Cell]) {
  claim @ground == old @ground
  claim every who in 0..troop_size {
    if (old self).is_startled(who, callers) {
      @meerkats[who].at == (old @meerkats)[who].at and @flees_to_nearest(who, @meerkats[who].at)
    } else {
      @meerkats[who] == (old @meerkats)[who]
    }
  }

  // Whoever is closest to a free place goes first, so nobody loses one to a meerkat from farther
  // off.
  loop {
    invariant every who in 0..troop_size {
      @meerkats[who] == (old @meerkats)[who]
        or ((old self).is_startled(who, callers)
          and @meerkats[who].at == (old @meerkats)[who].at
          and @flees_to_nearest(who, @meerkats[who].at))
    }

    waiting = members.filter(who => @is_startled(who, callers))
    first = waiting.min_by(who => @distance_to_shelter(@meerkats[who].at)) else break
    @flee(first, @meerkats[first].at)
  }
}

// Those who are already running keep the places that they have.
pub fn Troop.is_startled(self, who: Member, callers: [Cell]) -> Bool {
  @meerkats[who].state is :out and sight.is_in_earshot(callers, @meerkats[who].at)
}

// The meerkat is running for a burrow, and every one that's nearer to `from` is full.
pub spec fn Troop.flees_to_nearest(self, who: Member, from: Cell) -> Bool {
  @meerkats[who].state is :fleeing(_) and @has_nearest_place(who, from)
}

// The same, whether or not it has got there.
pub spec fn Troop.has_nearest_place(self, who: Member, from: Cell) -> Bool {
  @meerkats[who].refuge() is some(chosen)
    and chosen < @ground.burrows.size
    and every other in 0..@ground.burrows.size {
      if @distance_to(other, from) < @distance_to(chosen, from) { @is_full(other) }
    }
}

pub spec fn Troop.is_full(self, burrow: Size) -> Bool {
  @meerkats.count(meerkat => meerkat.refuge() == some(burrow)) >= @ground.burrows[burrow].capacity
}

fn Troop.distance_to_shelter(self, from: Cell) -> Int {
  proved require any meerkat in @meerkats { meerkat.refuge() is none }

  @distance_to(@nearest_with_room(from), from)
}

// Picks a burrow for a run that will start at `from`.
fn Troop.flee(edit self, who: Member, from: Cell) {
  proved require @meerkats[who].state is :out

  claim @ground == old @ground and @meerkats[who].at == (old @meerkats)[who].at
  claim @flees_to_nearest(who, from)
  claim every other in 0..troop_size { other == who or @meerkats[other] == (old @meerkats)[other] }
  claim every burrow in 0..@ground.burrows.size {
    if (old self).is_full(burrow) { @is_full(burrow) }
  }

  @meerkats[who].state = :fleeing(@nearest_with_room(from))
}

// Fright gives those who heard the call an extra run, before their next turn's.
pub fn Troop.dash(edit self, callers: [Cell]) {
  claim every who in 0..troop_size {
    before = (old @meerkats)[who]
    if before.state is :fleeing(_) and sight.is_in_earshot(callers, before.at) {
      @has_run_from(who, before.at)
    } else {
      @meerkats[who] == before
    }
  }

  for who in 0..troop_size {
    invariant every any_one in 0..troop_size {
      before = (old @meerkats)[any_one]
      if any_one < who and before.state is :fleeing(_) and sight.is_in_earshot(callers, before.at) {
        @has_run_from(any_one, before.at)
      } else {
        @meerkats[any_one] == before
      }
    }

    meerkat = @meerkats[who]
    if meerkat.state is :fleeing(burrow) and sight.is_in_earshot(callers, meerkat.at) {
      @run_for(who, burrow, meerkat.at)
    }
  }
}

// Sends a meerkat to shelter without waiting for an alarm. Like any other order, this runs from
// where its turn began.
pub fn Troop.bolt(edit self, who: Member) {
  spec before = (old @meerkats)[who]

  claim @ground == old @ground

  // It takes a burrow that had room for it, and none that had is nearer to where its turn began.
  claim if before.is_in_the_open() {
    @meerkats[who].refuge() is some(chosen) and (old self).is_nearest_for(who, chosen, before.start)
  }

  // A runner only gives up its burrow for a nearer one.
  claim if before.state is :fleeing(held) and @meerkats[who].refuge() is some(chosen) {
    chosen == held or @distance_to(chosen, before.start) < @distance_to(held, before.start)
  }

  // It's never left in the open with shelter in reach.
  claim every burrow in 0..@ground.burrows.size {
    if before.is_in_the_open()
        and (old self).has_place_for(who, burrow)
        and before.start.is_within(pace, @ground.burrows[burrow].at) {
      @meerkats[who].state is :hiding(chosen) and @meerkats[who].at == @ground.burrows[chosen].at
    }
  }

  // The run takes the place of this turn's walk.
  claim @meerkats[who].start == before.start
  claim if before.is_in_the_open() { before.start.is_within(pace, @meerkats[who].at) }
  claim if before.is_in_the_open() { @has_run_from(who, before.start) }

  // It does nothing for one who is in a burrow or was chased away.
  claim before.is_in_the_open() or self == old self

  // Nobody else is disturbed, though one who was waiting for a cell may get it.
  claim every other in 0..troop_size { other == who or @has_at_most_stepped_in(old self, other) }

  // A bolt that's carried out leaves nobody beside a free place, even one whom u had left there.
  claim if before.is_in_the_open() { @keeps_nobody_waiting() }

  meerkat = @meerkats[who]
  if not meerkat.is_in_the_open() { return }
  earlier = @meerkats

  // A runner frees its place while it chooses, and takes it back on a tie.
  @meerkats[who].state = :out
  if meerkat.state is :fleeing(held)
      and @distance_to(held, meerkat.start) == @distance_to_shelter(meerkat.start) {
    @meerkats[who].state = :fleeing(held)
  } else {
    @flee(who, meerkat.start)
  }

  @walk(who)
  @finish_order(earlier)
}

spec fn Troop.is_nearest_for(self, who: Member, chosen: Size, from: Cell) -> Bool {
  chosen < @ground.burrows.size
    and @has_place_for(who, chosen)
    and every other in 0..@ground.burrows.size {
      if @has_place_for(who, other) { @distance_to(chosen, from) <= @distance_to(other, from) }
    }
}

// A meerkat's own place counts as free.
spec fn Troop.has_place_for(self, who: Member, burrow: Size) -> Bool {
  not @is_full(burrow) or @meerkats[who].refuge() == some(burrow)
}

// Sends everyone who has taken cover back to the job that they left. One who has had no order since
// it woke stands idle beside its burrow.
pub fn Troop.resume_work(edit self) {
  // It leaves nobody beside a free place, even one whom u had left there.
  claim @keeps_nobody_waiting()

  earlier = @meerkats
  for who in 0..troop_size {
    invariant @keeps_watches_of(old self)

    if @meerkats[who].refuge() is none { continue }
    if @meerkats[who].awaits_first_order() {
      @meerkats[who].order = Order { job: :wait, at: @place_to_idle(who) }
    }

    @meerkats[who].state = :out
    @walk(who)
  }

  @finish_order(earlier)
}

fn Troop.run_for(edit self, who: Member, burrow: Size, from: Cell) {
  require @meerkats[who].state == :fleeing(burrow)

  claim @has_run_from(who, from) and @meerkats[who].start == (old @meerkats)[who].start
  claim every other in 0..troop_size { other == who or @meerkats[other] == (old @meerkats)[other] }

  mouth = @ground.burrows[burrow].at
  if from.is_within(pace, mouth) {
    @meerkats[who] = Meerkat { ..@meerkats[who], at: mouth, state: :hiding(burrow) }
  } else {
    proof some_step_is_free(self, who, from, mouth)
    @meerkats[who].at = @stop_on_way(who, from, mouth)
  }
}

// The meerkat has made one run from `from`. It's in its burrow if that was in reach, and otherwise
// it's nearer to it.
pub spec fn Troop.has_run_from(self, who: Member, from: Cell) -> Bool {
  runner = @meerkats[who]
  burrow = runner.refuge() else return false
  mouth = @ground.burrows[burrow].at
  if from.is_within(pace, mouth) { return runner.state is :hiding(_) }

  runner.state is :fleeing(_)
    and from.is_within(pace, runner.at)
    and if leaves_room_to_run(@ground) {
      runner.at.distance_squared(mouth) < from.distance_squared(mouth)
    }
}

// The same, after any number of runs.
pub spec fn Troop.has_gained_on(self, who: Member, from: Cell) -> Bool {
  runner = @meerkats[who]
  burrow = runner.refuge() else return false
  mouth = @ground.burrows[burrow].at
  if from.is_within(pace, mouth) { return runner.state is :hiding(_) }

  if leaves_room_to_run(@ground) {
    runner.at.distance_squared(mouth) < from.distance_squared(mouth)
  }
}

// A runner won't stop where one of the other five stands or has been sent, so it needs more than
// ten ways forward to be sure of one. The game never asks this. Claims suppose it, and
// landscape.tests tries it on generated maps.
pub spec fn leaves_room_to_run(ground: Ground) -> Bool {
  every from: Cell {
    every burrow in ground.burrows {
      from.is_within(pace, burrow.at) or count_ways_forward(ground, from, burrow.at) > 10
    }
  }
}

pub fn count_ways_forward(ground: Ground, from: Cell, goal: Cell) -> Int {
  all_cells.count(cell => is_way_forward(ground, from, goal, cell))
}

fn is_way_forward(ground: Ground, from: Cell, goal: Cell, cell: Cell) -> Bool {
  from.is_within(pace, cell)
    and cell.distance_squared(goal) < from.distance_squared(goal)
    and ground.is_open(cell)
}
