// What `Day.end_turn` claims, in the same order.
//
// `before` is the day as the player left it, and `planned` is its troop. `moment` is the day when
// the alarm was decided.
part of day

// The day as it will stand when this turn's alarm is decided. Only claims use this.
fn Day.at_alarm(self) -> Day {
  var day = copy self
  day.play_to_alarm()
  day
}

// Every sentry has paid for its watch with some food.
spec fn Day.has_charged_sentries_of(self, before: Day) -> Bool {
  every who in 0..troop_size {
    was = before.troop.meerkats[who]
    if before.troop.charges_for_watching() and was.is_sentry() {
      @troop.meerkats[who].belly < was.belly
    }
  }
}

// Nothing grows by day, and what leaves room to run at dawn does so until dusk.
spec fn Day.has_only_dug_since(self, before: Day) -> Bool {
  @troop.ground.terrain == before.troop.ground.terrain
    and @troop.ground.burrows == before.troop.ground.burrows
    and @troop.ground.has_no_more_grubs_than(before.troop.ground)
}

spec fn Day.has_crept_from(self, before: Day, posts: [Cell]) -> Bool {
  @predators.size == before.predators.size and every index, was in before.predators {
    @predators[index].has_crept_from(was, before.troop.ground, posts)
  }
}

// One who is out, with no warning in the list, is only caught by a predator that had been seen.
spec fn Day.has_surprised_only_those_with_warnings(self, before: Day, moment: Day) -> Bool {
  every who in 0..troop_size {
    was = before.troop.meerkats[who]
    if was.state is :out and warning_for(was, before.troop.ground, before.troop.posts()) is none {
      moment.has_only_seen_pounce_near(was.at, before)
        and (@troop.meerkats[who].state is not :chased_away or moment.has_pounce_near(was.at))
    }
  }
}

// No predator that was unseen in `before` has pounced from this cell or the eight around it.
spec fn Day.has_only_seen_pounce_near(self, cell: Cell, before: Day) -> Bool {
  @predators.size == before.predators.size and every index, was in before.predators {
    was.mood is not :stalking or not @predators[index].has_pounced_near(cell)
  }
}

spec fn Day.has_pounce_near(self, cell: Cell) -> Bool {
  any predator in @predators { predator.has_pounced_near(cell) }
}

// Whoever has been chased away since `before` was next to a predator that pounced.
spec fn Day.has_pounce_for_each_catch(self, before: Day) -> Bool {
  every who in 0..troop_size {
    was = before.troop.meerkats[who]
    @troop.meerkats[who].state == was.state or @has_pounce_near(was.at)
  }
}

// A predator stands on ground that was shaded as watched when the turn was ended.
spec fn Day.has_predator_on_watched_ground(self, planned: Troop) -> Bool {
  any predator in @predators {
    shade_at(planned.ground, planned.posts(), predator.at) is :watched_only | :guarded
  }
}

spec fn Day.has_lost_anyone_since(self, before: Day) -> Bool {
  any who in 0..troop_size {
    @troop.meerkats[who].state is :chased_away
      and before.troop.meerkats[who].state is not :chased_away
  }
}

// The screen stops at that moment, keeps its shading, and shows the predators that were seen.
spec fn Danger.shows(self, moment: Day, planned: Troop) -> Bool {
  @day.troop == moment.troop
    and @posts == planned.posts()
    and @day.announces_sightings_of(moment, planned)
    and @day.shows_sightings_of(moment, planned)
}

// Whoever is out and hears the alarm runs for a burrow, and every nearer one is full. The rest stay
// out.
spec fn Day.has_sent_just_hearers_running(self, moment: Day, planned: Troop) -> Bool {
  every who in 0..troop_size {
    was = moment.troop.meerkats[who]
    if was.state is :out {
      if moment.is_warned(was.at, planned) {
        @troop.has_nearest_place(who, was.at) and @troop.has_gained_on(who, was.at)
      } else {
        @troop.meerkats[who].state is :out
      }
    }
  }
}

// Whoever is in a burrow stays there, and a runner keeps its burrow unless it's caught.
spec fn Day.keeps_burrows_of(self, before: Day) -> Bool {
  every who in 0..troop_size {
    was = before.troop.meerkats[who]
    now = @troop.meerkats[who]
    now.keeps_cover_of(was) or (was.state is :fleeing(_) and now.state is :chased_away)
  }
}

// A runner who isn't caught has run on.
spec fn Day.has_moved_runners_on_from(self, before: Day) -> Bool {
  every who in 0..troop_size {
    was = before.troop.meerkats[who]
    if was.state is :fleeing(_) {
      @troop.meerkats[who].state is :chased_away or @troop.has_gained_on(who, was.at)
    }
  }
}
