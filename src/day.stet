// A day from dawn to dusk, a turn at a time.
import random
import ./landscape
import ./news { News }
import ./troop { Troop }

// A turn is half an hour, from six in the morning to six at night.
pub const turns_in_day = 24
pub type Turn = Int where 0 <= it <= turns_in_day

pub data Day {
  troop: Troop,
  turns_played: Turn = 0,
  // What happened in the last turn.
  news: List<News> = [:dawn],
}

pub fn Day.new(seed: u32) -> Day {
  var rng = random.new(seed)
  Day { troop: Troop.at_dawn(landscape.generate(edit rng)) }
}

pub fn Day.is_over(self) -> Bool { @turns_played == turns_in_day }

pub fn Day.end_turn(edit self) {
  require not @is_over()

  @news.clear()
  @troop.work()
  @turns_played += 1
  if not @is_over() { @news += @troop.begin_turn() }
}

pub fn time_of(turn: Turn) -> Text { "{(6 + turn / 2).zero_pad(2)}:{(turn % 2 * 30).zero_pad(2)}" }
