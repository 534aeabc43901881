// The two kinds of predator. Speed is in cells a turn, and patience in turns.

pub table Species | speed: Int | patience: Int | sneaks: Bool | cry: Str {
  jackal          | 3          | 8             | true         | "yips"
  hawk            | 5          | 5             | false        | "screams"
}
