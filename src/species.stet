// The two kinds of predator. Speed is in cells a turn, and patience in turns. One
// that's spotted has lost its surprise, and only lingers for a few turns more.

pub table Species | speed: Int | patience: Int | lingers: Int | sneaks: Bool | glyph: Str
    | cry: Str {
  jackal | 3 | 8 | 2 | true  | "Jk" | "yips"
  hawk   | 5 | 5 | 1 | false | "Hk" | "screams"
}
