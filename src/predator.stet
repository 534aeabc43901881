// How jackals and hawks hunt.
import ./cell { Cell }
import ./ground { Ground }
import ./news { News }
import ./sight
import ./species { Species }
import ./troop { Member, Troop, members, troop_size }

const cry_turns = 2

// The player can't see a predator while it's stalking.
pub type Mood = stalking | spotted | pounced

pub data Predator {
  species: Species,
  at: Cell,
  mood: Mood = :stalking,
  // The turns that it will go on hunting for.
  patience: Int,
  // The cells that it has left behind, from the one where it came in.
  trail: List<Cell> = [],
}

pub fn Predator.new(species: Species, at: Cell) -> Predator {
  Predator { species, at, patience: species.patience }
}

// Takes one turn. A predator hunts until it has chased one meerkat away, or has run out of
// patience. `posts` are the mounds that are watched from in this turn.
pub fn Predator.hunt(edit self, edit troop: Troop, posts: [Cell]) -> News? {
  claim troop.is_what_remains_of(old troop)

  // The news names whoever was chased away, who was next to the predator, and tells of nothing
  // else.
  claim result is none | some(:chased(_, _))
  claim result is none
    or any who in 0..troop_size { troop.meerkats[who] != (old troop).meerkats[who] }
  claim every who in 0..troop_size {
    before = (old troop).meerkats[who]
    is_caught = troop.meerkats[who] != before
    is_caught == (result == some(:chased(before.name, @species)))
      and (not is_caught or @has_pounced_near(before.at))
  }

  // Seen or not, it moves a cell at a time, and watched ground is safe from surprise.
  claim @has_walked_from(old self)
  claim @has_crept_from(old self, troop.ground, posts)

  @patience -= 1
  for _ in 0..@speed() {
    // A stalker freezes on watched ground, so it can't slip across within one turn.
    if @mood is :stalking and sight.is_watched(troop.ground, posts, @at) { break }
    prey = nearest_prey(troop, @at) else break
    target = troop.meerkats[prey]
    if @at.touches(target.at) {
      troop.chase_away(prey)
      @mood = :pounced
      @patience = 0
      return :chased(target.name, @species)
    }

    @trail.push(@at)
    @at = @next_step(troop.ground, posts, target.at)
  }

  none
}

pub spec fn Predator.has_pounced_near(self, cell: Cell) -> Bool {
  @mood is :pounced and @at.touches(cell)
}

// If `was` was unseen, it has gone a cell at a time for one turn, and has neither moved on from
// ground that's watched from `posts` nor pounced from it.
pub spec fn Predator.has_crept_from(self, was: Predator, ground: Ground, posts: [Cell]) -> Bool {
  if was.mood is :stalking {
    @has_walked_from(was)
      and (every step in was.trail.size..@trail.size {
        not sight.is_watched(ground, posts, @trail[step])
      })
      and (@mood is :stalking or not sight.is_watched(ground, posts, @at))
  }
}

// It has gone a cell at a time for one turn, so its trail is all the ground that it has crossed.
spec fn Predator.has_walked_from(self, was: Predator) -> Bool {
  was.trail.is_prefix_of(@trail)
    and @trail.size <= was.trail.size + was.speed()
    and is_walk(was.at, @trail[was.trail.size..], @at)
}

// Each of the cells that were `left` touches the next, all the way from `from` to `to`.
spec fn is_walk(from: Cell, left: [Cell], to: Cell) -> Bool {
  last = left.last() else return from == to
  left[0] == from
    and last.touches(to)
    and every step in 1..left.size { left[step - 1].touches(left[step]) }
}

// Where it cried out as it came in, while that's recent. The player knows no more of a stalker.
pub fn Predator.fresh_cry(self) -> Cell? {
  if @mood is not :stalking or @species.patience - @patience >= cry_turns { return none }
  @trail.first() else @at
}

pub fn Predator.speed(self) -> Int {
  if @mood is :stalking { @species.speed } else { @species.spotted_speed }
}

pub fn Predator.be_spotted(edit self) {
  if @mood is not :stalking { return }
  @mood = :spotted
  @patience = @species.lingers
}

fn nearest_prey(troop: Troop, from: Cell) -> Member? {
  in_the_open = members.filter(who => troop.meerkats[who].is_in_the_open())
  in_the_open.min_by(who => troop.meerkats[who].at.distance_squared(from))
}

// Every step brings it nearer. One that sneaks will keep off watched ground while it can.
fn Predator.next_step(self, ground: Ground, posts: [Cell], goal: Cell) -> Cell {
  claim @at.touches(result)

  nearer = @at.neighbors().filter(cell => cell.distance_squared(goal) < @at.distance_squared(goal))
  nearer.min_by(cell => {
    (@species.sneaks() and sight.is_watched(ground, posts, cell), cell.distance_squared(goal))
  }) else panic("some step leads toward any other cell")
}
