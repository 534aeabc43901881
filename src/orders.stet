// Giving a meerkat a job, and walking it there.
part of troop

// Sends a meerkat to the nearest place to `near` that suits the job, so the player needn't aim.
pub fn Troop.give_order(edit self, who: Member, job: Job, near: Cell) {
  claim if fails { self == old self }

  // It leaves nobody beside a free place, even one whom u had left there.
  claim if succeeds { @keeps_nobody_waiting() }

  // Nobody else loses a place in a burrow, or is sent to one.
  claim every other in 0..troop_size {
    other == who or @meerkats[other].state == (old @meerkats)[other].state
  }

  // A watch order stands, and only displaces those who were sent to the same mound.
  claim if succeeds and job is :watch { @is_last_sent_to_mound(who) }
  claim every other in 0..troop_size {
    other == who
      or @keeps_watch_of(old self, other)
      or (old @meerkats)[other].order.at == @meerkats[who].order.at
  }

  if @meerkats[who].state is :chased_away { fail Refusal.chased_away }
  if job is :watch and @meerkats[who].belly == 0 { fail Refusal.too_hungry }
  at = @place_for(who, job, near) else fail Refusal.no_place
  earlier = @meerkats
  @orders_given += 1
  @meerkats[who].order = Order { job, at, number: @orders_given }
  @meerkats[who].state = :out
  @walk(who)
  @finish_order(earlier)
}

// Every order that's carried out ends with this. `earlier` is how the meerkats were before it.
fn Troop.finish_order(edit self, earlier: [Meerkat; troop_size]) {
  @close_up()
  @note_reliefs(earlier)
}

// The meerkat has been told to watch, and anyone else who was sent to that mound was sent before
// it.
spec fn Troop.is_last_sent_to_mound(self, who: Member) -> Bool {
  order = @meerkats[who].order
  order.job is :watch and every other in 0..troop_size {
    rival = @meerkats[other].order
    other == who or rival.job is not :watch or rival.at != order.at or rival.number < order.number
  }
}

// If the meerkat was the last one sent to a mound in `before`, only hunger has changed its order.
spec fn Troop.keeps_watch_of(self, before: Troop, who: Member) -> Bool {
  was = before.meerkats[who]
  if before.is_last_sent_to_mound(who) and was.belly > 0 { @meerkats[who].order == was.order }
}

// The same for everyone, with what it takes to stay true through one walk after another.
spec fn Troop.keeps_watches_of(self, before: Troop) -> Bool {
  every who in 0..troop_size {
    was = before.meerkats[who]
    now = @meerkats[who]
    @keeps_watch_of(before, who)
      and now.belly == was.belly
      and (now.order.job is not :watch or now.order == was.order)
  }
}

// A mound can be promised twice, since the one who was sent later relieves the other.
fn Troop.place_for(self, who: Member, job: Job, near: Cell) -> Cell? {
  free = all_cells.filter(
    cell => suits(@ground, job, cell) and (job is :watch or not @is_promised(cell, who))
  )
  free.min_by(cell => cell.distance_squared(near))
}

fn suits(ground: Ground, job: Job, cell: Cell) -> Bool {
  match job {
    :wait => ground.is_open(cell)
    :dig => ground.grubs_at(cell) > 0
    :watch => ground.terrain_at(cell) is :mound
    :sleep_in => false  // Only the night gives this job.
  }
}

// Whether anyone but `who` has been sent to this cell.
fn Troop.is_promised(self, cell: Cell, who: Member) -> Bool {
  @sent_to(cell, ignoring: [who]) is not none
}

// Whether anyone but `who` stands on it.
fn Troop.is_blocked(self, cell: Cell, who: Member) -> Bool {
  @standing_at(cell, ignoring: [who]) is not none
}

fn Troop.walk(edit self, who: Member) {
  spec before = (old @meerkats)[who]

  claim if before.state is :fleeing(_) {
    @has_run_from(who, before.start)
  } else {
    @meerkats[who].state == before.state
  }

  claim @meerkats[who].start == before.start
  claim every other in 0..troop_size { other == who or @is_at_most_relieved(old self, other) }

  meerkat = @meerkats[who]
  match meerkat.state {
    :out => {
      if meerkat.order.job is :watch { @change_guard(who) }
      @step_to_work(who)
    }
    :fleeing(burrow) => @run_for(who, burrow, meerkat.start)
    :hiding(_) | :chased_away => {}
  }
}

// Nothing has happened to the meerkat since `before`, unless it was out and had to make way.
spec fn Troop.is_at_most_relieved(self, before: Troop, who: Member) -> Bool {
  was = before.meerkats[who]
  now = @meerkats[who]
  now == was or (was.state is :out and now.state is :out and now.start == was.start)
}

// Whoever stopped short because its place was taken steps in, if that's now free. The cell that it
// leaves may be another's place in turn. Those in `staying` are left where they are.
fn Troop.close_up(edit self, staying: [Member] = []) {
  claim if staying.is_empty() { @keeps_nobody_waiting() }
  claim every who in 0..troop_size {
    if staying.has(who) { @meerkats[who] == (old @meerkats)[who] } else { not @can_step_in(who) }
  }

  // Nobody steps onto another.
  claim every who in 0..troop_size {
    every other in 0..troop_size {
      if other != who
          and @meerkats[other].is_in_the_open()
          and @meerkats[other].at == @meerkats[who].at {
        @meerkats[who] == (old @meerkats)[who]
      }
    }
  }

  claim every who in 0..troop_size { @has_at_most_stepped_in(old self, who) }

  loop {
    who = members.first_where(any_one => @can_step_in(any_one) and not staying.has(any_one))
      else break
    @meerkats[who].at = @meerkats[who].order.at
  }
}

fn Troop.can_step_in(self, who: Member) -> Bool {
  meerkat = @meerkats[who]
  meerkat.state is :out
    and meerkat.start.is_within(pace, meerkat.order.at)
    and @standing_at(meerkat.order.at) is none
}

// Nothing has happened to the meerkat since `before`, unless it was out and has reached its place.
spec fn Troop.has_at_most_stepped_in(self, before: Troop, who: Member) -> Bool {
  was = before.meerkats[who]
  @meerkats[who] == was
    or (was.state is :out
      and was.start.is_within(pace, was.order.at)
      and @meerkats[who] == Meerkat { ..was, at: was.order.at })
}

// Wherever a meerkat who is out has been sent, if that's in reach, it or another is standing there.
pub spec fn Troop.keeps_nobody_waiting(self) -> Bool {
  every who in 0..troop_size {
    meerkat = @meerkats[who]
    if meerkat.state is :out and meerkat.start.is_within(pace, meerkat.order.at) {
      any other in @meerkats {
        other.state is :out | :fleeing(_) and other.at == meerkat.order.at
      }
    }
  }
}

fn Troop.step_to_work(edit self, who: Member) {
  proved require @meerkats[who].state is :out

  meerkat = @meerkats[who]
  @meerkats[who].at = @stop_on_way(who, meerkat.start, meerkat.order.at)
}

// Of two who want one mound, the one who was sent first goes to eat. If it's the one on the mound,
// it stays up until the other can take over.
fn Troop.change_guard(edit self, newcomer: Member) {
  proved require @meerkats[newcomer].state is :out and @meerkats[newcomer].order.job is :watch

  claim every who in 0..troop_size { @is_at_most_relieved(old self, who) }

  meerkat = @meerkats[newcomer]
  sentry = @standing_at(meerkat.order.at) else return
  if sentry == newcomer or @meerkats[sentry].state is not :out { return }
  if @meerkats[sentry].is_sentry() and @meerkats[sentry].order.number > meerkat.order.number {
    @send_foraging(newcomer)
  } else if meerkat.start.is_within(pace, meerkat.order.at) {
    // One who is too hungry to stay up has its next order already.
    if @meerkats[sentry].is_sentry() { @send_foraging(sentry) }
    @step_to_work(sentry)
  }
}

// Returns the free cell within a turn's walk of `from` that's nearest to `goal`. Meerkats slip past
// each other and through scrub, but only stop on a mound if it's their goal.
fn Troop.stop_on_way(self, who: Member, from: Cell, goal: Cell) -> Cell {
  claim from.is_within(pace, result)
  claim every cell in all_cells {
    if from.is_within(pace, cell)
        and @ground.is_open(cell)
        and not @is_blocked(cell, who)
        and not @is_promised(cell, who) {
      result.distance_squared(goal) <= cell.distance_squared(goal)
    }
  }

  stops = all_cells.filter(cell => {
    from.is_within(pace, cell)
      and (@ground.is_open(cell) or cell == goal)
      and not @is_blocked(cell, who)
  })

  stops.min_by(cell => {
    is_in_the_way = cell != goal and @is_promised(cell, who)
    (is_in_the_way, cell.distance_squared(goal), cell.distance_squared(from))
  }) else panic("five meerkats can't block every cell in reach")
}
