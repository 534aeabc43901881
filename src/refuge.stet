// Running for a burrow, and coming out again.
part of troop

// How many more can take shelter. A place is taken from the moment that someone sets off for it.
pub fn Troop.room_in(self, burrow: Size) -> Int {
  @ground.burrows[burrow].capacity - @meerkats.count(meerkat => meerkat.refuge() == some(burrow))
}

pub fn Troop.nearest_with_room(self, from: Cell) -> Size {
  claim result < @ground.burrows.size and @room_in(result) > 0
  claim every other in 0..@ground.burrows.size {
    if @room_in(other) > 0 { @distance_to(result, from) <= @distance_to(other, from) }
  }

  var nearest: Size? = none
  for burrow in 0..@ground.burrows.size {
    invariant if nearest is some(best) { best < burrow and @room_in(best) > 0 }
    invariant every other in 0..burrow {
      if @room_in(other) > 0 {
        nearest is some(best) and @distance_to(best, from) <= @distance_to(other, from)
      }
    }

    if @room_in(burrow) <= 0 { continue }
    if nearest is some(best) and @distance_to(best, from) <= @distance_to(burrow, from) { continue }
    nearest = burrow
  }

  nearest else panic("every map has shelter for the whole troop")
}

fn Troop.distance_to(self, burrow: Size, from: Cell) -> Int {
  from.distance_squared(@ground.burrows[burrow].at)
}

// Sends a meerkat to shelter without waiting for an alarm.
pub fn Troop.take_cover(edit self, who: Member) {
  if @meerkats[who].state is not :out { return }
  @meerkats[who].state = :fleeing(@nearest_with_room(@meerkats[who].at))
  @walk(who)
}

// Sends everyone who has taken cover back to the job that they left.
pub fn Troop.resume_work(edit self) {
  for who in 0..troop_size {
    if @meerkats[who].refuge() is none { continue }
    @meerkats[who].state = :out
    @walk(who)
  }
}

fn Troop.run_for(edit self, who: Member, burrow: Size, from: Cell) {
  require @meerkats[who].state == :fleeing(burrow)

  mouth = @ground.burrows[burrow].at
  if from.is_within(pace, mouth) {
    @meerkats[who] = Meerkat { ..@meerkats[who], at: mouth, state: :hiding(burrow) }
  } else {
    @meerkats[who].at = @stop_on_way(who, from, mouth)
  }
}
