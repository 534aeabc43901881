// Five days on the same ground. A day is played on a copy of its dawn, and the season only hears of
// the attempt that the player keeps.
import ./day { Day }
import ./ground { Ground }
import ./raids
import ./tally { Outcome, Tally, outcome }
import ./troop { Member, Troop, troop_size }

pub const days_in_season = 5
pub const best_score = days_in_season * troop_size

pub type Season {
  pub readonly number: u32,
  // The ground at the first dawn.
  pub readonly first_ground: Ground,
  // Where every attempt at the latest day starts from.
  pub readonly dawn: Day,
  // The troop at the end of each day that has been kept.
  pub readonly dusks: List<Troop> = [],
}
  claim @dusks.size <= days_in_season
  // No dawn has more grubs on any cell than the first.
  claim @dawn.troop.ground.has_no_more_grubs_than(@first_ground)
  claim every method {
    @number == old @number and @first_ground == old @first_ground
  }

pub fn Season.new(number: u32) -> Season { Season.starting_with(number, Day.first(number)) }

pub fn Season.starting_with(number: u32, take dawn: Day) -> Season {
  claim result.first_ground == result.dawn.troop.ground and result.dusks.is_empty()

  Season { number, first_ground: dawn.troop.ground, dawn }
}

pub fn Season.is_over(self) -> Bool { @dusks.size == days_in_season }

// Days count from 1. A season that's over stays on its last.
pub fn Season.today(self) -> Int {
  if @is_over() { days_in_season } else { @dusks.size + 1 }
}

// Makes `played` count as today, and passes the night unless that was the last day.
pub fn Season.keep(edit self, played: Day) {
  require played.is_over() and not @is_over()

  claim @dusks == old @dusks + [played.troop]
  claim @is_over() or @dawn.troop == played.troop.after_night(@first_ground)
  claim @is_over() or (@dawn.turns_played == 0 and @dawn.predators.is_empty())

  if @today() < days_in_season {
    @dawn = played.next(@first_ground, raids.plan_later_day(@number, @today() + 1))
  }

  @dusks.push(played.troop)
}

// How one meerkat fared on the days that have been kept.
pub data Record { outcomes: List<Outcome>, grubs_eaten: Int, turns_watched: Int }

pub fn Season.record_of(self, who: Member) -> Record {
  // It's counted once for each day, as it was at that day's dusk.
  claim result.outcomes.size == @dusks.size
  claim every index, dusk in @dusks {
    meerkat = dusk.meerkats[who]
    (result.outcomes[index] is :chased_away) == (meerkat.state is :chased_away)
      and (result.outcomes[index] is :fed)
        == (meerkat.state is not :chased_away and meerkat.belly >= 14)
  }

  claim result.grubs_eaten == @dusks.sum(dusk => dusk.meerkats[who].grubs_eaten)
  claim result.turns_watched == @dusks.sum(dusk => dusk.meerkats[who].turns_watched)

  Record {
    outcomes: @dusks.map(dusk => outcome(dusk.meerkats[who])),
    grubs_eaten: @dusks.sum(dusk => dusk.meerkats[who].grubs_eaten),
    turns_watched: @dusks.sum(dusk => dusk.meerkats[who].turns_watched),
  }
}

// A point for each meerkat fed at each dusk that has been kept.
pub fn Season.score(self) -> Int {
  claim result == @dusks.sum(dusk => count_fed(dusk))
  claim 0 <= result <= 30

  @dusks.sum(dusk => Tally.of(dusk).fed)
}

spec fn count_fed(dusk: Troop) -> Int {
  dusk.meerkats.count(meerkat => meerkat.state is not :chased_away and meerkat.belly >= 14)
}

pub table verdict(score: Int) -> Str {
  30      => "A perfect season. Nobody ever went to bed hungry."
  24..=29 => "A fat season. The troop is sleek and strong."
  15..=23 => "A fair season, with some hungry nights."
  1..=14  => "A lean season. The troop is all ribs."
  else    => "A dreadful season. Not one full belly."
}
