// Digging, and going hungry.
part of troop

// How far a digger looks for more grubs without being told to.
const forage_range = 2

// One turn's eating and hunger, for everyone.
pub fn Troop.work(edit self) {
  // Standing sentry costs food, unless there's none left to lose.
  claim every who in 0..troop_size {
    before = (old @meerkats)[who]
    if before.is_sentry() { @meerkats[who].belly == max(before.belly - 2, 0) }
  }

  // Nobody but a digger gets any fuller.
  claim every who in 0..troop_size {
    before = (old @meerkats)[who]
    before.is_digging() or @meerkats[who].belly <= before.belly
  }

  for who in 0..troop_size {
    meerkat = @meerkats[who]
    if meerkat.state is :chased_away { continue }
    has_grub = meerkat.is_digging() and meerkat.has_appetite() and @ground.grubs_at(meerkat.at) > 0
    if has_grub { @ground.grubs[meerkat.at.index()] -= 1 }
    @meerkats[who].spend_turn(has_grub)
  }
}

// Replaces an order that can't be carried on with.
fn Troop.reconsider(edit self, who: Member) -> News? {
  meerkat = @meerkats[who]
  if meerkat.state is :chased_away { return none }
  if meerkat.order.job is :watch and meerkat.belly == 0 {
    @send_foraging(who)
    return :too_hungry(meerkat.name)
  }

  if meerkat.order.job is :dig and @ground.grubs_at(meerkat.order.at) == 0 {
    if @place_for(who, :dig, meerkat.order.at) is some(next)
        and next.is_within(forage_range, meerkat.order.at) {
      @meerkats[who].order.at = next
    } else {
      @meerkats[who].order.job = :wait
      return :out_of_grubs(meerkat.name)
    }
  }

  none
}

// Sends a meerkat to the nearest grubs, or to wait if there are none to be had.
fn Troop.send_foraging(edit self, who: Member) {
  here = @meerkats[who].at
  @meerkats[who].order = if @place_for(who, :dig, here) is some(at) {
    Order { job: :dig, at }
  } else {
    Order { job: :wait, at: @place_for(who, :wait, here) else panic("every map has open ground") }
  }
}
