// One member of the troop.
import ./cell { Cell }

pub table Name | title: Str {
  asha         | "Asha"
  bongo        | "Bongo"
  cleo         | "Cleo"
  dune         | "Dune"
  ebo          | "Ebo"
  fig          | "Fig"
}

pub const full_belly = 20
pub type Belly = Int where 0 <= it <= full_belly

// What a meerkat needs in its belly at dusk, to last the night.
pub const fed_belly = 14

// What each one has at the start of a season.
const starting_belly = 10

const grub_food = 4
const usual_hunger = 1
const sentry_hunger = 2
pub const night_hunger = 6

// A meerkat wakes with `sleep_in`, which keeps it in its burrow until it has had an order.
pub type Job = wait | dig | watch | sleep_in

// An order stands until it's replaced. The meerkat walks to the place, and then does the job there.
pub data Order {
  job: Job,
  at: Cell,
  // The player's orders count up from 1. One that a meerkat thinks of for itself has 0.
  number: Size = 0,
}

// A burrow is named by its position in the ground's list.
pub type State = out | fleeing(Size) | hiding(Size) | chased_away

pub data Meerkat {
  name: Name,
  at: Cell,
  // Where this turn's walk began. A new order walks from here again, so changing your mind is free.
  start: Cell,
  order: Order,
  state: State = :out,
  belly: Belly = starting_belly,
  grubs_eaten: Size = 0,
  turns_watched: Size = 0,
}

pub fn Meerkat.new(name: Name, at: Cell) -> Meerkat {
  Meerkat { name, at, start: at, order: Order { job: :wait, at } }
}

// The meerkat after a night in `burrow`, which opens at `mouth`. Only its hunger carries over.
pub fn Meerkat.waking_in(self, burrow: Size, mouth: Cell) -> Meerkat {
  belly = if @state is :chased_away { 0 } else { max(@belly - night_hunger, 0) }
  order = Order { job: :sleep_in, at: mouth }
  Meerkat { ..Meerkat.new(@name, mouth), order, state: :hiding(burrow), belly }
}

// The burrow in which it has a place, whether or not it has got there.
pub fn Meerkat.refuge(self) -> Size? {
  match @state {
    :fleeing(burrow) | :hiding(burrow) => burrow
    :out | :chased_away => none
  }
}

pub fn Meerkat.is_in_the_open(self) -> Bool { @state is :out | :fleeing(_) }

pub fn Meerkat.is_at_work(self) -> Bool { @state is :out and @at == @order.at }

pub fn Meerkat.is_digging(self) -> Bool { @is_at_work() and @order.job is :dig }

pub fn Meerkat.is_sentry(self) -> Bool { @is_at_work() and @order.job is :watch }

pub fn Meerkat.awaits_first_order(self) -> Bool { @order.job is :sleep_in }

pub fn Meerkat.is_fed(self) -> Bool { @belly >= fed_belly }

// It has the same belly as `other`, and the same record for the evening tally.
pub spec fn Meerkat.has_fared_as(self, other: Meerkat) -> Bool {
  @belly == other.belly
    and @grubs_eaten == other.grubs_eaten
    and @turns_watched == other.turns_watched
}

// It's in the same place as `other`, and doing the same thing.
pub spec fn Meerkat.is_placed_as(self, other: Meerkat) -> Bool {
  @at == other.at and @start == other.start and @order == other.order and @state == other.state
}

// If `earlier` had a place in a burrow it's still there, and if it had gone in it hasn't come out.
pub spec fn Meerkat.keeps_cover_of(self, earlier: Meerkat) -> Bool {
  match earlier.state {
    :fleeing(burrow) => @refuge() == some(burrow)
    :hiding(_) => @state == earlier.state
    :out | :chased_away => true
  }
}

// An empty belly has nothing to lose, so a watch would cost it nothing.
pub spec fn Meerkat.would_watch_for_free(self) -> Bool {
  @state is not :chased_away and @order.job is :watch and @belly == 0
}

// A digger leaves a grub in the ground until there's room for it.
pub fn Meerkat.has_appetite(self) -> Bool { @belly + grub_food - usual_hunger <= full_belly }

// A belly can't be less than empty.
pub fn Meerkat.spend_turn(edit self, has_grub: Bool) {
  require not has_grub or @has_appetite()

  hunger = if @is_sentry() { sentry_hunger } else { usual_hunger }
  food = if has_grub { grub_food } else { 0 }
  @belly = max(@belly + food - hunger, 0)
  if has_grub { @grubs_eaten += 1 }
  if @is_sentry() { @turns_watched += 1 }
}
