// What the list says of a meerkat whom the sentries may fail to warn.
import ./cell { Cell }
import ./ground { Ground }
import ./meerkat { Meerkat }
import ./sight { is_guarded }

pub type Warning = unguarded | exposed

// A predator pounces from the next cell, so the ground around a meerkat counts as well as its own.
pub fn warning_for(meerkat: Meerkat, ground: Ground, posts: [Cell]) -> Warning? {
  // No warning means that wherever a predator could pounce from, a sentry in earshot would see it.
  claim if meerkat.state is :out and result is none {
    every cell: Cell {
      if cell.touches(meerkat.at) {
        any post in posts {
          sight.can_see(ground, post, cell) and sight.can_hear(post, meerkat.at)
        }
      }
    }
  }

  here = meerkat.at
  if meerkat.state is not :out { return none }
  if not is_guarded(ground, posts, here, here) { return :unguarded }
  if not here.neighbors().all(cell => is_guarded(ground, posts, cell, here)) { return :exposed }
  none
}
