// A day from dawn to dusk, a turn at a time.
part turn, turn_rules, alarm

import random
import ./cell { Cell }
import ./ground { Ground }
import ./landscape
import ./meerkat { Meerkat, Name }
import ./news { News }
import ./predator { Predator }
import ./raids { Raid }
import ./shading { shade_at }
import ./sight
import ./species { Species }
import ./troop { Troop, troop_size }
import ./warning { warning_for }

// A turn is half an hour, from six in the morning to six at night.
pub const turns_in_day = 24

pub type Turn = Int where 0 <= it <= turns_in_day

pub data Day {
  troop: Troop,
  raids: List<Raid> = [],
  predators: List<Predator> = [],
  turns_played: Turn = 0,
  // What happened in the last turn.
  news: List<News> = [:dawn],
}

// A season's first dawn, on new ground. `Day.next` gives the later ones.
pub fn Day.first(season_number: u32) -> Day {
  claim result.troop.charges_for_watching() and result.troop.keeps_nobody_waiting()
  claim result.troop.has_nothing_to_take_back()

  var rng = random.new(season_number)
  ground = landscape.generate(edit rng)
  Day { troop: Troop.on_first_day(ground), raids: raids.plan_first_day(edit rng) }
}

// The dawn after this day. `first` is the ground as it was at the season's first dawn.
pub fn Day.next(self, first: Ground, take planned: List<Raid>) -> Day {
  claim result.troop.charges_for_watching() and result.troop.keeps_nobody_waiting()
  claim result.troop.has_nothing_to_take_back()

  var day = Day { troop: @troop.after_night(first), raids: planned }
  starving = day.troop.meerkats.filter(meerkat => meerkat.belly == 0).map(meerkat => meerkat.name)
  if not starving.is_empty() { day.news.push(:woke_hungry(starving)) }
  day
}

pub fn Day.is_over(self) -> Bool { @turns_played == turns_in_day }

pub fn Day.seen_predators(self) -> List<Predator> {
  @predators.filter(predator => predator.mood is not :stalking)
}

pub fn Day.has_fresh_cry_at(self, cell: Cell) -> Bool {
  @predators.any(predator => predator.fresh_cry() == some(cell))
}

pub fn time_of(turn: Turn) -> Text { "{(6 + turn / 2).zero_pad(2)}:{(turn % 2 * 30).zero_pad(2)}" }
