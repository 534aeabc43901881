// The two kinds of predator. Speeds are in cells a turn, and the rest is in turns. One that's
// spotted has lost its surprise, so it slows down, and only lingers for a few turns more.

pub table Species | speed: Int | patience: Int | spotted_speed: Int | lingers: Int {
  jackal          | 3          | 8             | 2                  | 2
  hawk            | 5          | 5             | 3                  | 1
}

pub fn Species.sneaks(self) -> Bool { self is :jackal }

pub fn Species.cry(self) -> Str {
  match self {
    :jackal => "yips"
    :hawk => "screams"
  }
}
