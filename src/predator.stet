// How jackals and hawks hunt.
import ./cell { Cell }
import ./news { News }
import ./sight
import ./species { Species }
import ./troop { Member, Troop, members }

const rumor_turns = 2

// The player can't see a predator while it's stalking.
pub type Mood = stalking | spotted | pounced

pub data Predator {
  species: Species,
  at: Cell,
  mood: Mood = :stalking,
  // The turns that it will go on hunting for.
  patience: Int,
  // The cells that it has left behind, from the one where it came in.
  trail: List<Cell> = [],
}

pub fn Predator.new(species: Species, at: Cell) -> Predator {
  Predator { species, at, patience: species.patience }
}

// Takes one turn. A predator hunts until it has chased one meerkat away, or has run out of
// patience.
pub fn Predator.hunt(edit self, edit troop: Troop) -> News? {
  claim troop.is_what_remains_of(old troop)
  claim result is none | some(:chased(_, _))

  @patience -= 1
  for _ in 0..@speed() {
    // A stalker freezes on watched ground, so it can't slip across within one turn.
    if @mood is :stalking and sight.is_watched(troop.ground, troop.posts(), @at) { break }
    prey = nearest_prey(troop, @at) else break
    target = troop.meerkats[prey]
    if @at.touches(target.at) {
      troop.chase_away(prey)
      @mood = :pounced
      @patience = 0
      return :chased(target.name, @species)
    }

    @trail.push(@at)
    @at = @next_step(troop, target.at)
  }

  none
}

// Where it cried out as it came in, while that's recent. The player knows no more of a stalker.
pub fn Predator.rumor(self) -> Cell? {
  if @mood is not :stalking or @species.patience - @patience >= rumor_turns { return none }
  @trail.first() else @at
}

pub fn Predator.speed(self) -> Int {
  if @mood is :stalking { @species.speed } else { @species.spotted_speed }
}

pub fn Predator.be_spotted(edit self) {
  if @mood is not :stalking { return }
  @mood = :spotted
  @patience = @species.lingers
}

fn nearest_prey(troop: Troop, from: Cell) -> Member? {
  exposed = members.filter(who => troop.meerkats[who].is_in_the_open())
  exposed.min_by(who => troop.meerkats[who].at.distance_squared(from))
}

// Every step brings it nearer. One that sneaks will keep off watched ground while it can.
fn Predator.next_step(self, troop: Troop, goal: Cell) -> Cell {
  posts = troop.posts()
  nearer = @at.neighbors().filter(cell => cell.distance_squared(goal) < @at.distance_squared(goal))
  nearer.min_by(cell => {
    (@species.sneaks() and sight.is_watched(troop.ground, posts, cell), cell.distance_squared(goal))
  }) else panic("some step leads toward any other cell")
}
