// One member of the troop.
import ./cell { Cell }

pub table Name | title: Str {
  asha         | "Asha"
  bongo        | "Bongo"
  cleo         | "Cleo"
  dune         | "Dune"
  ebo          | "Ebo"
  fig          | "Fig"
}

pub type Job = wait | dig | watch

// An order stands until it's replaced. The meerkat walks to the place, and then does the job there.
pub data Order { job: Job, at: Cell }

pub data Meerkat {
  name: Name,
  at: Cell,
  // Where this turn's walk began. A new order walks from here again, so changing your mind is free.
  start: Cell,
  order: Order,
}

pub fn Meerkat.new(name: Name, at: Cell) -> Meerkat {
  Meerkat { name, at, start: at, order: Order { job: :wait, at } }
}

pub fn Meerkat.is_at_work(self) -> Bool { @at == @order.at }

pub fn Meerkat.is_digging(self) -> Bool { @is_at_work() and @order.job is :dig }

pub fn Meerkat.is_sentry(self) -> Bool { @is_at_work() and @order.job is :watch }
