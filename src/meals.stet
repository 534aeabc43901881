// Digging, and going hungry.
part of troop

// How far a digger looks for more grubs without being told to.
const forage_range = 2

// One turn's eating and hunger, for everyone.
fn Troop.work(edit self) {
  // Putting a meerkat back after this would undo its meal.
  proved require @memory is none

  // A sentry goes hungry twice as fast as the rest, and nobody but a digger gets any fuller.
  claim every who in 0..troop_size { @is_one_meal_after(old self, who) }

  // Nobody moves or changes its job, and only the grubs change on the ground.
  claim every who in 0..troop_size { @meerkats[who].is_placed_as((old @meerkats)[who]) }
  claim @ground.terrain == old @ground.terrain and @ground.burrows == old @ground.burrows
  claim @ground.has_no_more_grubs_than(old @ground)

  for who in 0..troop_size {
    // The prover can do without these, but takes several times as long.
    invariant every done in 0..who { @is_one_meal_after(old self, done) }
    invariant every next in who..troop_size {
      cell = @meerkats[next].at
      @ground.grubs_at(cell) <= (old @ground).grubs_at(cell)
        and (@ground.grubs_at(cell) == (old @ground).grubs_at(cell)
          or not (old self).is_alone(next))
    }

    meerkat = @meerkats[who]
    if meerkat.state is :chased_away { continue }
    has_grub = meerkat.is_digging() and meerkat.has_appetite() and @ground.grubs_at(meerkat.at) > 0
    if has_grub { @ground.grubs[meerkat.at.index()] -= 1 }
    @meerkats[who].spend_turn(has_grub)
  }
}

// The meerkat's belly and its record are what one turn should make of those in `before`.
pub spec fn Troop.is_one_meal_after(self, before: Troop, who: Member) -> Bool {
  was = before.meerkats[who]
  now = @meerkats[who]
  if was.state is :chased_away { return now.has_fared_as(was) }

  is_at_work = was.state is :out and was.at == was.order.at
  has_watched = is_at_work and was.order.job is :watch
  could_eat =
    is_at_work and was.order.job is :dig and was.belly <= 17 and before.ground.grubs_at(was.at) > 0
  has_eaten = now.grubs_eaten != was.grubs_eaten

  now.turns_watched == was.turns_watched + Int(has_watched)
    and if has_eaten {
      could_eat and now.belly == was.belly + 3 and now.grubs_eaten == was.grubs_eaten + 1
    } else {
      not (could_eat and before.is_alone(who))
        and now.belly == max(was.belly - 1 - Int(has_watched), 0)
    }
}

// Nobody else is out on the same cell, to take its grubs first.
spec fn Troop.is_alone(self, who: Member) -> Bool {
  every other in 0..troop_size {
    other == who or @meerkats[other].state is not :out or @meerkats[other].at != @meerkats[who].at
  }
}

// Anyone who is on watch, or has been told to be, has some food to lose by it.
pub spec fn Troop.charges_for_watching(self) -> Bool {
  every who in 0..troop_size { not @meerkats[who].would_watch_for_free() }
}

// Replaces an order that can't be carried on with.
fn Troop.reconsider(edit self, who: Member) -> News? {
  claim not @meerkats[who].would_watch_for_free()

  meerkat = @meerkats[who]
  if meerkat.state is :chased_away { return none }
  if meerkat.order.job is :watch and meerkat.belly == 0 {
    @send_foraging(who)
    return if meerkat.state is :out {
      :too_hungry(meerkat.name)
    } else {
      :too_hungry_in_cover(meerkat.name)
    }
  }

  if meerkat.order.job is :dig and @ground.grubs_at(meerkat.order.at) == 0 {
    if @place_for(who, :dig, meerkat.order.at) is some(next)
        and next.is_within(forage_range, meerkat.order.at) {
      @meerkats[who].order.at = next
    } else {
      @meerkats[who].order.job = :wait
      return :out_of_grubs(meerkat.name)
    }
  }

  none
}

// Sends a meerkat to the nearest grubs, or to wait if there are none to be had.
fn Troop.send_foraging(edit self, who: Member) {
  here = @meerkats[who].at
  @meerkats[who].order = if @place_for(who, :dig, here) is some(at) {
    Order { job: :dig, at }
  } else {
    Order { job: :wait, at: @place_for(who, :wait, here) else panic("every map has open ground") }
  }
}
