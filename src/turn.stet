// Playing out a turn, once the player has ended it.
part of day

// What the DANGER screen shows: the moment of an alarm or a chase, before anyone ran.
pub data Danger {
  day: Day,
  // The mounds that the alarm was decided from, even if a sentry has just been caught on one.
  posts: List<Cell>,
}

// Returns none if there was no alarm and no chase. The claims are in the order that things happen,
// and turn_rules.stet spells out the longer ones.
pub fn Day.end_turn(edit self) -> Danger? {
  require not @is_over()

  spec moment = (old self).at_alarm()

  // Hunger. A turn brings one meal, whatever else happens in it, and no watch is free.
  claim every who in 0..troop_size { @troop.is_one_meal_after(old @troop, who) }
  claim @has_charged_sentries_of(old self)
  claim @has_only_dug_since(old self)

  // Predators. No unseen one gets past the sentries that the player left, even if they're caught.
  claim moment.troop.is_as_left_in(old @troop) and not moment.has_alarm()
  claim moment.has_crept_from(old self, (old @troop).posts())
  claim @has_surprised_only_those_with_warnings(old self, moment)

  // The alarm. It follows the shading, and names the sentries who saw something.
  claim @has_alarm() == moment.has_predator_on_watched_ground(old @troop)
  claim @announces_sightings_of(moment, old @troop)

  // The DANGER screen.
  claim (result is not none) == (@has_alarm() or @has_lost_anyone_since(old self))
  claim if result is some(danger) { danger.shows(moment, old @troop) }

  // Running for burrows.
  claim @has_sent_just_hearers_running(moment, old @troop)
  claim @keeps_burrows_of(old self)
  claim @is_over() or @has_moved_runners_on_from(old self)

  // The next turn. Everyone has walked, and no u reaches back into this one.
  claim @is_over() or @troop.charges_for_watching()
  claim @is_over() or @troop.keeps_nobody_waiting()
  claim @is_over() or @troop.has_nothing_to_take_back()

  planned = @troop
  @play_to_alarm()
  unalarmed = @troop
  has_chase = @has_chase()
  callers = @sound_alarm(planned)
  danger = if callers.is_empty() and not has_chase {
    none
  } else {
    some(Danger { day: Day { ..self, troop: unalarmed }, posts: planned.posts() })
  }

  @play_from_alarm(callers)
  danger
}

// Eating and hunger come first, and then the predators move.
fn Day.play_to_alarm(edit self) {
  claim not @has_alarm() and @troop.is_as_left_in(old @troop)
  claim @has_crept_from(old self, (old @troop).posts())
  claim @has_pounce_for_each_catch(old self)
  claim @has_chase() == @has_lost_anyone_since(old self)
  claim every who in 0..troop_size { @troop.is_one_meal_after(old @troop, who) }
  claim @troop.ground.has_no_more_grubs_than(old @troop.ground)

  posts = @troop.posts()
  @news.clear()
  @troop.play_turn()
  @move_predators(posts)
}

// `posts` stays the same throughout, so a sentry who is caught still watches for the next predator.
fn Day.move_predators(edit self, posts: [Cell]) {
  claim @troop.is_what_remains_of(old @troop)
  claim @has_alarm() == (old self).has_alarm()
  claim @has_crept_from(old self, posts)
  claim @has_pounce_for_each_catch(old self)
  claim @has_chase() == ((old self).has_chase() or @has_lost_anyone_since(old self))

  for index, edit predator in @predators {
    invariant every who in 0..troop_size {
      was = (old @troop.meerkats)[who]
      @troop.meerkats[who].state == was.state
        or any done in 0..index { @predators[done].has_pounced_near(was.at) }
    }

    if predator.hunt(edit @troop, posts) is some(item) { @news.push(item) }
  }
}

// Those who heard the callers run, and then the next turn begins.
fn Day.play_from_alarm(edit self, callers: [Cell]) {
  require not @is_over()

  claim @has_alarms_of(old self) and @has_alarm() == (old self).has_alarm()
  claim @troop.ground == old @troop.ground
  claim @is_over() or @troop.charges_for_watching()
  claim @is_over() or @troop.keeps_nobody_waiting()
  claim @is_over() or @troop.has_nothing_to_take_back()
  claim every burrow in 0..@troop.ground.burrows.size {
    @troop.is_full(burrow) == (old @troop).is_full(burrow)
  }

  claim every who in 0..troop_size {
    before = (old @troop.meerkats)[who]
    after = @troop.meerkats[who]
    after.has_fared_as(before)
      and if before.state is :fleeing(_) {
        after.refuge() == before.refuge()
      } else {
        after.state == before.state
      }
  }

  claim every who in 0..troop_size {
    before = (old @troop.meerkats)[who]
    if before.state is :fleeing(_) and (not @is_over() or sight.is_in_earshot(callers, before.at)) {
      @troop.has_gained_on(who, before.at)
    }
  }

  @troop.dash(callers)
  @let_predators_go()
  if @should_advise_return() { @news.push(:all_clear) }
  @turns_played += 1
  if not @is_over() {
    @let_predators_in()
    @news += @troop.begin_turn()
  }
}

// The player only hears what becomes of those that have been seen.
fn Day.let_predators_go(edit self) {
  claim @has_alarms_of(old self)

  for predator in @predators {
    if predator.mood is not :spotted { continue }
    @news.push(
      if predator.patience > 0 {
        :lingers(predator.species, predator.patience)
      } else {
        :gave_up(predator.species)
      }
    )
  }

  @predators.retain(predator => predator.patience > 0)
}

// Whether the news should advise r, once this turn's predators have gone.
fn Day.should_advise_return(self) -> Bool {
  has_given_up = @news.any(item => item is :gave_up(_))
  is_anyone_in_cover = @troop.meerkats.any(meerkat => meerkat.refuge() is not none)
  (has_given_up or (@has_chase() and is_anyone_in_cover)) and @seen_predators().is_empty()
}

// Whether anyone has been chased away in this turn.
fn Day.has_chase(self) -> Bool { @news.any(item => item is :chased(_, _)) }

fn Day.let_predators_in(edit self) {
  claim @has_alarms_of(old self)

  for raid in @raids {
    if raid.turn != @turns_played { continue }
    @predators.push(Predator.new(raid.species, raid.at))
    @news.push(:arrived(raid.species, raid.at))
  }
}
