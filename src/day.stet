// A day from dawn to dusk, a turn at a time.
part alarm

import random
import ./cell { Cell }
import ./ground { Ground }
import ./landscape
import ./meerkat { Meerkat, Name }
import ./news { News }
import ./predator { Predator }
import ./raids { Raid }
import ./shading { shade_at }
import ./sight
import ./species { Species }
import ./troop { Troop, troop_size }
import ./warning { warning_for }

// A turn is half an hour, from six in the morning to six at night.
pub const turns_in_day = 24
pub type Turn = Int where 0 <= it <= turns_in_day

pub data Day {
  troop: Troop,
  raids: List<Raid> = [],
  predators: List<Predator> = [],
  turns_played: Turn = 0,
  // What happened in the last turn.
  news: List<News> = [:dawn],
}

// A season's first dawn, on new ground. `Day.next` gives the later ones.
pub fn Day.first(season_number: u32) -> Day {
  claim result.troop.charges_for_watching() and result.troop.keeps_nobody_waiting()
  claim result.troop.has_nothing_to_take_back()

  var rng = random.new(season_number)
  ground = landscape.generate(edit rng)
  Day { troop: Troop.on_first_day(ground), raids: raids.plan_first_day(edit rng) }
}

// The dawn after this day. `first` is the ground as it was at the season's first dawn.
pub fn Day.next(self, first: Ground, take planned: List<Raid>) -> Day {
  claim result.troop.charges_for_watching() and result.troop.keeps_nobody_waiting()
  claim result.troop.has_nothing_to_take_back()

  var day = Day { troop: @troop.after_night(first), raids: planned }
  starving = day.troop.meerkats.filter(meerkat => meerkat.belly == 0).map(meerkat => meerkat.name)
  if not starving.is_empty() { day.news.push(:woke_hungry(starving)) }
  day
}

pub fn Day.is_over(self) -> Bool { @turns_played == turns_in_day }

// What the DANGER screen shows: the moment of an alarm or a chase, before anyone ran.
pub data Danger {
  day: Day,
  // The mounds that the alarm was decided from, even if a sentry has just been caught on one.
  posts: List<Cell>,
}

// Returns none if there was no alarm and no chase.
pub fn Day.end_turn(edit self) -> Danger? {
  require not @is_over()

  // A turn brings one meal's worth of food and hunger, whatever else happens in it.
  claim every who in 0..troop_size { @troop.is_one_meal_after(old @troop, who) }

  // Nobody ever stands a watch for free.
  claim @is_over() or @troop.charges_for_watching()
  claim every who in 0..troop_size {
    before = (old @troop.meerkats)[who]
    if (old @troop).charges_for_watching() and before.is_sentry() {
      @troop.meerkats[who].belly < before.belly
    }
  }

  // The next turn's walk takes everyone who can get there to its place.
  claim @is_over() or @troop.keeps_nobody_waiting()

  // That's how the player finds them, so no u reaches back into this turn.
  claim @is_over() or @troop.has_nothing_to_take_back()

  // Whoever is in a burrow stays there, and a runner keeps its burrow unless it's caught.
  claim every who in 0..troop_size {
    before = (old @troop.meerkats)[who]
    after = @troop.meerkats[who]
    after.keeps_cover_of(before) or (before.state is :fleeing(_) and after.state is :chased_away)
  }

  // It runs on into the next turn, too.
  claim every who in 0..troop_size {
    before = (old @troop.meerkats)[who]
    if before.state is :fleeing(_) and not @is_over() {
      @troop.meerkats[who].state is :chased_away or @troop.has_gained_on(who, before.at)
    }
  }

  // So what leaves room to run at dawn does so all day.
  claim @troop.ground.terrain == old @troop.ground.terrain
  claim @troop.ground.burrows == old @troop.ground.burrows

  // Nothing grows by day.
  claim @troop.ground.has_no_more_grubs_than(old @troop.ground)

  spec moment = (old self).at_alarm()

  // When the alarm is decided, everyone is as the player left them, unless they've just been
  // caught.
  claim moment.troop.is_as_left_in(old @troop) and not moment.has_alarm()

  // No unseen predator has got past the sentries that the player left, even if they were caught.
  claim moment.has_crept_from(old self, (old @troop).posts())

  // One who is out, with no warning in the list, is only caught by a predator that had been seen.
  claim every who in 0..troop_size {
    before = (old @troop.meerkats)[who]
    if before.state is :out
        and warning_for(before, old @troop.ground, (old @troop).posts()) is none {
      moment.has_only_seen_pounce_near(before.at, old self)
        and (@troop.meerkats[who].state is not :chased_away or moment.has_pounce_near(before.at))
    }
  }

  // The player is told of an alarm exactly when a predator then stands on ground that was shaded as
  // watched when the turn was ended, and by which sentries.
  claim @has_alarm() == any predator in moment.predators {
    shade_at(old @troop.ground, (old @troop).posts(), predator.at) is :watched_only | :guarded
  }

  claim @announces_sightings_of(moment, old @troop)

  // The screen stops at that moment, keeps its shading, and shows the predators that were seen.
  claim if @has_alarm() { result is not none }
  claim if result is some(danger) {
    danger.day.troop == moment.troop
      and danger.posts == (old @troop).posts()
      and danger.day.announces_sightings_of(moment, old @troop)
      and danger.day.shows_sightings_of(moment, old @troop)
  }

  // Whoever is out and hears it runs for a burrow, and every nearer one is full. The rest stay out.
  claim every who in 0..troop_size {
    before = moment.troop.meerkats[who]
    if before.state is :out {
      if moment.is_warned(before.at, old @troop) {
        @troop.has_nearest_place(who, before.at) and @troop.has_gained_on(who, before.at)
      } else {
        @troop.meerkats[who].state is :out
      }
    }
  }

  planned = @troop
  @play_to_alarm()
  unalarmed = @troop
  has_chase = @has_chase()
  callers = @sound_alarm(planned)
  danger = if callers.is_empty() and not has_chase {
    none
  } else {
    some(Danger { day: Day { ..self, troop: unalarmed }, posts: planned.posts() })
  }

  @play_from_alarm(callers)
  danger
}

// Those who heard the callers run, and then the next turn begins.
fn Day.play_from_alarm(edit self, callers: [Cell]) {
  require not @is_over()

  claim @has_alarms_of(old self) and @has_alarm() == (old self).has_alarm()
  claim @troop.ground == old @troop.ground
  claim @is_over() or @troop.charges_for_watching()
  claim @is_over() or @troop.keeps_nobody_waiting()
  claim @is_over() or @troop.has_nothing_to_take_back()
  claim every burrow in 0..@troop.ground.burrows.size {
    @troop.is_full(burrow) == (old @troop).is_full(burrow)
  }

  claim every who in 0..troop_size {
    before = (old @troop.meerkats)[who]
    after = @troop.meerkats[who]
    after.has_fared_as(before)
      and if before.state is :fleeing(_) {
        after.refuge() == before.refuge()
      } else {
        after.state == before.state
      }
  }

  claim every who in 0..troop_size {
    before = (old @troop.meerkats)[who]
    if before.state is :fleeing(_) and (not @is_over() or sight.is_in_earshot(callers, before.at)) {
      @troop.has_gained_on(who, before.at)
    }
  }

  @troop.dash(callers)
  @let_predators_go()
  if @should_advise_return() { @news.push(:all_clear) }
  @turns_played += 1
  if not @is_over() {
    @let_predators_in()
    @news += @troop.begin_turn()
  }
}

// Eating and hunger come first, and then the predators move.
fn Day.play_to_alarm(edit self) {
  claim not @has_alarm() and @troop.is_as_left_in(old @troop)
  claim @has_crept_from(old self, (old @troop).posts())
  claim @has_pounce_for_each_catch(old self)
  claim every who in 0..troop_size { @troop.is_one_meal_after(old @troop, who) }
  claim @troop.ground.has_no_more_grubs_than(old @troop.ground)

  posts = @troop.posts()
  @news.clear()
  @troop.play_turn()
  @move_predators(posts)
}

// The day as it will stand when this turn's alarm is decided. Only claims use this.
fn Day.at_alarm(self) -> Day {
  var day = copy self
  day.play_to_alarm()
  day
}

// `posts` stays the same throughout, so a sentry who is caught still watches for the next predator.
fn Day.move_predators(edit self, posts: [Cell]) {
  claim @troop.is_what_remains_of(old @troop)
  claim @has_alarm() == (old self).has_alarm()
  claim @has_crept_from(old self, posts)
  claim @has_pounce_for_each_catch(old self)

  for index, edit predator in @predators {
    invariant every who in 0..troop_size {
      was = (old @troop.meerkats)[who]
      @troop.meerkats[who].state == was.state
        or any done in 0..index { @predators[done].has_pounced_near(was.at) }
    }

    if predator.hunt(edit @troop, posts) is some(item) { @news.push(item) }
  }
}

spec fn Day.has_crept_from(self, before: Day, posts: [Cell]) -> Bool {
  @predators.size == before.predators.size and every index, was in before.predators {
    @predators[index].has_crept_from(was, before.troop.ground, posts)
  }
}

spec fn Day.has_pounce_near(self, cell: Cell) -> Bool {
  any predator in @predators { predator.has_pounced_near(cell) }
}

// Whoever has been chased away since `before` was next to a predator that pounced.
spec fn Day.has_pounce_for_each_catch(self, before: Day) -> Bool {
  every who in 0..troop_size {
    was = before.troop.meerkats[who]
    @troop.meerkats[who].state == was.state or @has_pounce_near(was.at)
  }
}

// No predator that was unseen in `before` has pounced from this cell or the eight around it.
spec fn Day.has_only_seen_pounce_near(self, cell: Cell, before: Day) -> Bool {
  @predators.size == before.predators.size and every index, was in before.predators {
    was.mood is not :stalking or not @predators[index].has_pounced_near(cell)
  }
}

// The player only hears what becomes of those that have been seen.
fn Day.let_predators_go(edit self) {
  claim @has_alarms_of(old self)

  for predator in @predators {
    if predator.mood is not :spotted { continue }
    @news.push(
      if predator.patience > 0 {
        :lingers(predator.species, predator.patience)
      } else {
        :gave_up(predator.species)
      }
    )
  }

  @predators.retain(predator => predator.patience > 0)
}

// Whether the news should advise r, once this turn's predators have gone.
fn Day.should_advise_return(self) -> Bool {
  has_given_up = @news.any(item => item is :gave_up(_))
  is_anyone_in_cover = @troop.meerkats.any(meerkat => meerkat.refuge() is not none)
  (has_given_up or (@has_chase() and is_anyone_in_cover)) and @seen_predators().is_empty()
}

// Whether anyone has been chased away in this turn.
fn Day.has_chase(self) -> Bool { @news.any(item => item is :chased(_, _)) }

fn Day.let_predators_in(edit self) {
  claim @has_alarms_of(old self)

  for raid in @raids {
    if raid.turn != @turns_played { continue }
    @predators.push(Predator.new(raid.species, raid.at))
    @news.push(:arrived(raid.species, raid.at))
  }
}

pub fn Day.seen_predators(self) -> List<Predator> {
  @predators.filter(predator => predator.mood is not :stalking)
}

pub fn Day.has_fresh_cry_at(self, cell: Cell) -> Bool {
  @predators.any(predator => predator.fresh_cry() == some(cell))
}

pub fn time_of(turn: Turn) -> Text { "{(6 + turn / 2).zero_pad(2)}:{(turn % 2 * 30).zero_pad(2)}" }
