// A day from dawn to dusk, a turn at a time.
import random
import ./landscape
import ./news { News }
import ./predator { Predator }
import ./raids { Raid }
import ./troop { Troop }
import ./cell { Cell }

// A turn is half an hour, from six in the morning to six at night.
pub const turns_in_day = 24
pub type Turn = Int where 0 <= it <= turns_in_day

const rumor_turns = 2

pub data Day {
  troop: Troop,
  raids: List<Raid> = [],
  predators: List<Predator> = [],
  turns_played: Turn = 0,
  // What happened in the last turn.
  news: List<News> = [:dawn],
}

pub fn Day.new(seed: u32) -> Day {
  var rng = random.new(seed)
  ground = landscape.generate(edit rng)
  Day { troop: Troop.at_dawn(ground), raids: raids.plan(edit rng) }
}

pub fn Day.is_over(self) -> Bool { @turns_played == turns_in_day }

pub fn Day.end_turn(edit self) {
  require not @is_over()

  @news.clear()
  @troop.work()
  @move_predators()
  @turns_played += 1
  if @is_over() { return }
  @let_predators_in()
  @news += @troop.begin_turn()
}

fn Day.move_predators(edit self) {
  for edit predator in @predators {
    if predator.hunt(edit @troop) is some(item) { @news.push(item) }
  }

  @predators.retain(predator => predator.patience > 0)
}

fn Day.let_predators_in(edit self) {
  for raid in @raids {
    if raid.turn != @turns_played { continue }
    @predators.push(Predator.new(raid.species, raid.at))
    @news.push(:arrived(raid.species, raid.at))
  }
}

// Where a predator has just been heard. That's all the player knows of one that nobody has seen.
pub fn Day.is_rumored(self, cell: Cell) -> Bool {
  @raids.any(raid => raid.at == cell and raid.turn <= @turns_played < raid.turn + rumor_turns)
}

pub fn time_of(turn: Turn) -> Text { "{(6 + turn / 2).zero_pad(2)}:{(turn % 2 * 30).zero_pad(2)}" }
