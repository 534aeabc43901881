// Five days on the same ground. A day is played on a copy of its dawn, and the season only hears of
// the attempt that the player keeps.
import ./cell { Cell }
import ./day { Day }
import ./ground { Ground }
import ./raids
import ./troop { Troop }

pub const days_in_season = 5

pub type Season {
  pub readonly number: u32,
  // The ground at the first dawn.
  pub readonly first_ground: Ground,
  // Where every attempt at the latest day starts from.
  pub readonly dawn: Day,
  // The troop at the end of each day that has been kept.
  pub readonly dusks: List<Troop> = [],
}
  claim @dusks.size <= days_in_season
  // No dawn has more grubs on any cell than the first.
  claim every cell: Cell {
    @dawn.troop.ground.grubs_at(cell) <= @first_ground.grubs_at(cell)
  }
  claim every method {
    @number == old @number and @first_ground == old @first_ground
  }

pub fn Season.new(number: u32) -> Season { Season.starting_with(number, Day.new(number)) }

pub fn Season.starting_with(number: u32, take dawn: Day) -> Season {
  claim result.first_ground == result.dawn.troop.ground and result.dusks.is_empty()

  Season { number, first_ground: dawn.troop.ground, dawn }
}

pub fn Season.is_over(self) -> Bool { @dusks.size == days_in_season }

// Days count from 1. A season that's over stays on its last.
pub fn Season.today(self) -> Int {
  if @is_over() { days_in_season } else { @dusks.size + 1 }
}

// Makes `played` count as today, and passes the night unless that was the last day.
pub fn Season.keep(edit self, played: Day) {
  require played.is_over() and not @is_over()

  claim @dusks == old @dusks + [played.troop]
  claim @is_over() or @dawn.troop == played.troop.after_night(@first_ground)
  claim @is_over() or (@dawn.turns_played == 0 and @dawn.predators.is_empty())

  if @today() < days_in_season {
    @dawn = played.next(@first_ground, raids.plan_later_day(@number, @today() + 1))
  }

  @dusks.push(played.troop)
}
