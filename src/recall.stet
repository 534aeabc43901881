// Taking back what this turn's orders have done to a meerkat.
part of troop

// Why a meerkat wasn't put back.
pub type Obstacle =
  | nothing_to_take_back
  | cell_taken(Name)
  | grubs_promised(Name)
  | place_promised(Name)
  | burrow_full

pub fn Obstacle.reason(self) -> Text {
  match self {
    :nothing_to_take_back => "has nothing to take back"
    :cell_taken(other) => "can't go back, as {other.title} has taken that cell"
    :grubs_promised(other) => "can't go back, as {other.title} has been sent to those grubs"
    :place_promised(other) => "can't go back, as {other.title} has been sent to that place"
    :burrow_full => "can't go back, as that burrow has no room left"
  }
}

// What `take_back` would go back to, if the player were to find the meerkats like this.
fn as_found(meerkats: [Meerkat; troop_size]) -> [Meerkat?; troop_size] {
  arrays.map(meerkats, meerkat => if meerkat.state is :chased_away { none } else { some(meerkat) })
}

// Puts a meerkat back as the player found it this turn.
pub fn Troop.take_back(edit self, who: Member) {
  was = @found[who] else fail Obstacle.nothing_to_take_back
  if not @has_changed_from(who, was) { fail Obstacle.nothing_to_take_back }
  if @obstacle_to(who, was) is some(obstacle) { fail obstacle }
  @meerkats[who] = was

  // One who was found waiting for its place has to stay as it was found, even if that's now free.
  @close_up(members.filter(any_one => @found[any_one] == some(@meerkats[any_one])))
}

// Repeating an order only changes its number, and that only matters between two who want one mound.
fn Troop.has_changed_from(self, who: Member, was: Meerkat) -> Bool {
  now = @meerkats[who]
  now.at != was.at
    or now.state != was.state
    or now.order.job != was.order.job
    or now.order.at != was.order.at
    or members.any(other => {
      is_overtaken(@meerkats[other].order, was.order, now.order)
        or (@found[other] is some(rival) and is_overtaken(rival.order, was.order, now.order))
    })
}

// Whether `rival` would have won the mound from `first`, but loses it to `repeated`.
fn is_overtaken(rival: Order, first: Order, repeated: Order) -> Bool {
  rival.job is :watch and rival.at == first.at and first.number < rival.number < repeated.number
}

fn Troop.obstacle_to(self, who: Member, was: Meerkat) -> Obstacle? {
  others = @meerkats.filter(other => other.name != was.name and other.state is not :chased_away)
  if others.first_where(other => other.is_in_the_open() and other.at == was.at) is some(other) {
    return :cell_taken(other.name)
  }

  // A mound can be promised twice, and those who have just woken all wait in their burrow.
  is_shared = was.order.job is :watch or @ground.burrow_at(was.order.at) is not none
  if not is_shared and others.first_where(other => other.order.at == was.order.at) is some(other) {
    return if was.order.job is :dig {
      :grubs_promised(other.name)
    } else {
      :place_promised(other.name)
    }
  }

  if was.refuge() is some(burrow)
      and @meerkats[who].refuge() != some(burrow)
      and @room_in(burrow) <= 0 {
    return :burrow_full
  }

  none
}
