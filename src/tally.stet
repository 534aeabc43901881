// How the day went for each meerkat.
import ./meerkat { Meerkat, fed_belly }
import ./troop { Troop, troop_size }

pub type Outcome = fed | hungry | chased_away

pub fn outcome(meerkat: Meerkat) -> Outcome {
  if meerkat.state is :chased_away {
    :chased_away
  } else if meerkat.is_fed() {
    :fed
  } else {
    :hungry
  }
}

pub data Tally { fed: Size, hungry: Size, chased_away: Size }

pub fn Tally.of(troop: Troop) -> Tally {
  // Everyone is counted once, and only those who are home with enough in their bellies count as
  // fed.
  claim result.fed + result.hungry + result.chased_away == troop_size
  claim result.fed == troop.meerkats.count(
    meerkat => meerkat.state is not :chased_away and meerkat.belly >= fed_belly
  )
  claim result.chased_away == troop.meerkats.count(meerkat => meerkat.state is :chased_away)

  Tally {
    fed: troop.meerkats.count(meerkat => outcome(meerkat) is :fed),
    hungry: troop.meerkats.count(meerkat => outcome(meerkat) is :hungry),
    chased_away: troop.meerkats.count(meerkat => outcome(meerkat) is :chased_away),
  }
}

pub fn Tally.verdict(self, is_last_day: Bool) -> Str {
  match @fed {
    6 => "A perfect day. Six full bellies curl up together."
    5 => "A good day, for all but one."
    3..=4 if is_last_day => "A lean day."
    3..=4 => "A lean day. The troop will have to do better tomorrow."
    1..=2 => "A hard day. The burrow is cold tonight."
    else => "A dreadful day. Nobody sleeps."
  }
}
