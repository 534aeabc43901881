// From one day's dusk to the next day's dawn.
part of troop

// The troop as it wakes. `first` is the ground as it was at the season's first dawn.
pub fn Troop.after_night(self, first: Ground) -> Troop {
  // All six wake in burrows, with yesterday's orders and counts forgotten.
  claim every who in 0..troop_size { result.has_just_woken(who) }

  // Whoever had a place keeps it, and nobody else passed a nearer burrow with room.
  claim every who in 0..troop_size {
    before = @meerkats[who]
    if before.refuge() is none {
      result.has_nearest_place(who, before.at)
    } else {
      result.meerkats[who].refuge() == before.refuge()
    }
  }

  // Nobody loses a nearer place to one who was chased away.
  claim every who in 0..troop_size {
    before = @meerkats[who]
    if before.state is :out { result.has_place_ahead_of_the_chased(self, who) }
  }

  // The night takes 6 from each belly, and all from one who was chased away. It never adds any.
  claim every who in 0..troop_size {
    before = @meerkats[who]
    belly = result.meerkats[who].belly
    belly <= before.belly
      and belly == if before.state is :chased_away { 0 } else { max(before.belly - 6, 0) }
  }

  // Only the grubs change on the ground.
  claim result.ground.terrain == @ground.terrain and result.ground.burrows == @ground.burrows
  claim result.ground.has_no_more_grubs_than(first)
  claim every cell: Cell {
    result.ground.grubs_at(cell) == min(@ground.grubs_at(cell) + 2, first.grubs_at(cell))
  }

  asleep = @at_bedtime()
  var meerkats = @meerkats
  for who in 0..troop_size {
    burrow = asleep.meerkats[who].refuge() else never
    meerkats[who] = @meerkats[who].waking_in(burrow, @ground.burrows[burrow].at)
  }

  Troop { ground: @ground.regrown(first), meerkats, memory: TurnMemory { found: meerkats } }
}

// The troop once everyone has a place. Those who were chased away come back last.
fn Troop.at_bedtime(self) -> Troop {
  claim result.ground == @ground
  claim every who in 0..troop_size {
    before = @meerkats[who]
    if before.refuge() is none {
      result.has_nearest_place(who, before.at)
    } else {
      result.meerkats[who].refuge() == before.refuge()
    }
  }

  claim every who in 0..troop_size {
    if @meerkats[who].state is :out { result.has_place_ahead_of_the_chased(self, who) }
  }

  var troop = copy self
  troop.turn_in()
  for who in 0..troop_size {
    if troop.meerkats[who].state is :chased_away { troop.meerkats[who].state = :out }
  }

  troop.turn_in()
  troop
}

// Everyone who is out chooses a burrow, as if an alarm were called from where each one stands.
fn Troop.turn_in(edit self) {
  claim every who in 0..troop_size {
    before = (old @meerkats)[who]
    if before.state is :out { @flees_to_nearest(who, before.at) } else { @meerkats[who] == before }
  }

  // Nobody gets into a burrow that was full.
  claim every who in 0..troop_size {
    if (old @meerkats)[who].state is :out and @meerkats[who].refuge() is some(chosen) {
      not (old self).is_full(chosen)
    }
  }

  @scatter(@meerkats.map(meerkat => meerkat.at))
}

// Nobody who was chased away has a place that was nearer to the meerkat at `dusk` than its own.
spec fn Troop.has_place_ahead_of_the_chased(self, dusk: Troop, who: Member) -> Bool {
  from = dusk.meerkats[who].at
  every other in 0..troop_size {
    if dusk.meerkats[other].state is :chased_away {
      @meerkats[who].refuge() is some(own)
        and @meerkats[other].refuge() is some(theirs)
        and @distance_to(own, from) <= @distance_to(theirs, from)
    }
  }
}

// The nearest open cell that nobody else stands on or has been sent to.
fn Troop.place_to_idle(self, who: Member) -> Cell {
  free = all_cells.filter(
    cell => @ground.is_open(cell) and not @is_blocked(cell, who) and not @is_promised(cell, who)
  )
  free.min_by(cell => cell.distance_squared(@meerkats[who].at))
    else panic("every map has open ground")
}

// It's in a burrow, where its first walk will start, and has neither an order nor a record.
pub spec fn Troop.has_just_woken(self, who: Member) -> Bool {
  meerkat = @meerkats[who]
  meerkat.state is :hiding(_)
    and meerkat.start == meerkat.at
    and meerkat.order == Order { job: :sleep_in, at: meerkat.at }
    and meerkat.grubs_eaten == 0
    and meerkat.turns_watched == 0
}
