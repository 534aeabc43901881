// Shades the map by what the sentries can see, and by how far their calls carry.
import ./cell { Cell }
import ./ground { Ground }
import ./sight

pub type Shade =
  | guarded  // watched by a sentry who is in earshot
  | watched
  | earshot
  | dark

pub fn shade_at(ground: Ground, posts: [Cell], cell: Cell) -> Shade {
  claim (result is :watched | :guarded) == sight.is_watched(ground, posts, cell)
  claim (result is :earshot)
    == (sight.is_in_earshot(posts, cell) and not sight.is_watched(ground, posts, cell))

  // Whoever stands on guarded ground would hear the call for a predator there.
  claim (result is :guarded) == any post in posts {
    sight.can_see(ground, post, cell) and sight.can_hear(post, cell)
  }

  if sight.is_covered(ground, posts, cell, cell) { return :guarded }
  if sight.is_watched(ground, posts, cell) { return :watched }
  if sight.is_in_earshot(posts, cell) { :earshot } else { :dark }
}
