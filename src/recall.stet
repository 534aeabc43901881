// Taking back what this turn's orders have done to a meerkat.
part of troop

// All that u needs to know of this turn.
data TurnMemory {
  // The meerkats as the player found them.
  found: [Meerkat; troop_size],
  // For a sentry who was relieved on the mound where it was found, and has had no order since, the
  // one who took over.
  relieved_by: [Member?; troop_size] = [none; troop_size],
}

// What a u would put back. One who was chased away stays away.
fn Troop.found(self, who: Member) -> Meerkat? {
  was = (try @memory).found[who]
  if was.state is :chased_away or @meerkats[who].state is :chased_away { return none }
  was
}

fn Troop.is_as_found(self, who: Member) -> Bool { @found(who) == some(@meerkats[who]) }

fn Troop.relieved_by(self, sentry: Member) -> Member? { (try @memory).relieved_by[sentry] }

// A u would go back to just how things are now.
pub spec fn Troop.has_nothing_to_take_back(self) -> Bool {
  every who in 0..troop_size {
    @relieved_by(who) is none and (@is_as_found(who) or @meerkats[who].state is :chased_away)
  }
}

// This goes by how a whole order ends, since one `r` can change a mound's guard twice.
fn Troop.note_reliefs(edit self, earlier: [Meerkat; troop_size]) {
  claim @remembers_no_stale_relief()

  var memory = copy (@memory else return)
  for who in 0..troop_size {
    mound = earlier[who].at
    if not is_left_to_itself(@meerkats[who]) {
      // It has an order of the player's now, which another's u mustn't undo.
      memory.relieved_by[who] = none
    } else if @was_found_watching(who, mound)
        and @standing_at(mound) is some(newcomer)
        and newcomer != who {
      memory.relieved_by[who] = newcomer
    }
  }

  @memory = memory
}

// A sentry who is relieved chooses its own job. Any order then gives it a numbered job or a burrow.
fn is_left_to_itself(meerkat: Meerkat) -> Bool {
  meerkat.order.number == 0 and meerkat.refuge() is none
}

// No sentry who has had an order since its relief would go back with the newcomer.
spec fn Troop.remembers_no_stale_relief(self) -> Bool {
  every who in 0..troop_size {
    @relieved_by(who) is none or is_left_to_itself(@meerkats[who])
  }
}

// Puts a meerkat back as the player found it this turn, along with any sentry that it has just
// relieved.
pub fn Troop.take_back(edit self, who: Member) {
  claim if fails { self == old self }
  claim if succeeds { (old self).found(who) == some(@meerkats[who]) }

  // The sentry goes back too. The others keep their orders, though one may get a cell that's freed.
  claim every other in 0..troop_size {
    if succeeds and (old self).has_taken_over(who, other) {
      (old self).found(other) == some(@meerkats[other])
    } else {
      other == who or @has_at_most_stepped_in(old self, other)
    }
  }

  // Whoever is as it was found stays so, and nobody else is left beside a free place.
  claim every any_one in 0..troop_size {
    if (old self).is_as_found(any_one) { @is_as_found(any_one) }
  }

  claim if succeeds {
    every any_one in 0..troop_size { @is_as_found(any_one) or not @can_step_in(any_one) }
  }

  // It isn't put on top of anyone, or set to dig another's grubs.
  claim every other in 0..troop_size {
    if succeeds and other != who and not (old self).has_taken_over(who, other) {
      not is_in_the_way_of(@meerkats[other], @meerkats[who])
    }
  }

  // It's never refused without a reason.
  claim if fails and (old self).found(who) is some(was) {
    now = (old @meerkats)[who]
    (now.at == was.at
        and now.state == was.state
        and now.order.job == was.order.job
        and now.order.at == was.order.at)
      or (was.refuge() is some(burrow) and not (old self).has_place_for(who, burrow))
      or any other in 0..troop_size {
        other != who
          and not (old self).has_taken_over(who, other)
          and is_in_the_way_of((old @meerkats)[other], was)
      }
  }

  was = @found(who) else fail Refusal.nothing_to_take_back
  if not @has_changed_from(who, was) { fail Refusal.nothing_to_take_back }
  if @refusal_to_put_back(who, was) is some(refusal) { fail refusal }

  // Nothing can be in the old sentry's way but the newcomer.
  for sentry in 0..troop_size {
    invariant every other in 0..troop_size {
      if other < sentry and (old self).has_taken_over(who, other) {
        @is_as_found(other) and @meerkats[other].state is :out
      } else {
        @meerkats[other] == (old @meerkats)[other]
          and @relieved_by(other) == (old self).relieved_by(other)
      }
    }

    if @has_taken_over(who, sentry) { @put_back(sentry) }
  }

  @put_back(who)

  // One who was found waiting for its place has to stay as it was found, even if that's now free.
  @close_up(members.filter(any_one => @is_as_found(any_one)))
}

// `other` stands on the meerkat's cell in the open, or has been sent to its grubs or waiting place.
spec fn is_in_the_way_of(other: Meerkat, meerkat: Meerkat) -> Bool {
  (other.is_in_the_open() and meerkat.is_in_the_open() and other.at == meerkat.at)
    or (other.state is not :chased_away
      and other.order.at == meerkat.order.at
      and meerkat.order.job is :dig | :wait)
}

fn Troop.put_back(edit self, who: Member) {
  proved require @found(who) is some(was)
    and if was.refuge() is some(burrow) { @has_place_for(who, burrow) }

  @meerkats[who] = @found(who) else never
  edit memory = @memory else never
  memory.relieved_by[who] = none
}

// The newcomer is still on the mound where it relieved the sentry who was found there.
fn Troop.has_taken_over(self, newcomer: Member, sentry: Member) -> Bool {
  @relieved_by(sentry) == some(newcomer)
    and newcomer != sentry
    and @meerkats[newcomer].is_sentry()
    and @was_found_watching(sentry, @meerkats[newcomer].at)
}

fn Troop.was_found_watching(self, who: Member, mound: Cell) -> Bool {
  @found(who) is some(was) and was.is_sentry() and was.at == mound
}

// Repeating an order only changes its number, and that only matters between two who want one mound.
fn Troop.has_changed_from(self, who: Member, was: Meerkat) -> Bool {
  now = @meerkats[who]
  now.at != was.at
    or now.state != was.state
    or now.order.job != was.order.job
    or now.order.at != was.order.at
    or members.any(other => {
      is_overtaken(@meerkats[other].order, was.order, now.order)
        or (@found(other) is some(rival) and is_overtaken(rival.order, was.order, now.order))
    })
}

// Whether `rival` would have won the mound from `first`, but loses it to `repeated`.
fn is_overtaken(rival: Order, first: Order, repeated: Order) -> Bool {
  rival.job is :watch and rival.at == first.at and first.number < rival.number < repeated.number
}

// A sentry who is going back too isn't in the way.
fn Troop.refusal_to_put_back(self, who: Member, was: Meerkat) -> Refusal? {
  proved require @found(who) == some(was)

  claim (result is not none)
    == ((was.refuge() is some(burrow) and not @has_place_for(who, burrow))
      or any other in 0..troop_size {
        other != who and not @has_taken_over(who, other) and is_in_the_way_of(@meerkats[other], was)
      })

  going_back = members.filter(other => other == who or @has_taken_over(who, other))
  if was.is_in_the_open() and @standing_at(was.at, ignoring: going_back) is some(other) {
    return :cell_taken(@meerkats[other].name)
  }

  if @sent_to(was.order.at, ignoring: going_back) is some(other) {
    match was.order.job {
      :dig => return :grubs_promised(@meerkats[other].name)
      :wait => return :place_promised(@meerkats[other].name)
      :watch | :sleep_in => {}  // A mound can be promised twice, and sleepers share their burrow.
    }
  }

  if was.refuge() is some(burrow)
      and @meerkats[who].refuge() != some(burrow)
      and @room_in(burrow) <= 0 {
    return :burrow_full
  }

  none
}
