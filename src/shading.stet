// Shades the map by what the sentries can see, and by how far their calls carry.
import ./cell { Cell }
import ./ground { Ground }
import ./sight

pub type Shade =
  | guarded       // Watched by a sentry who is in earshot.
  | watched_only  // Watched, but too far to hear whoever watches it.
  | earshot_only  // In earshot of a sentry, but not watched.
  | dark          // Neither watched nor in earshot.

pub fn shade_at(ground: Ground, posts: [Cell], cell: Cell) -> Shade {
  claim (result is :watched_only | :guarded) == sight.is_watched(ground, posts, cell)
  claim (result is :earshot_only)
    == (sight.is_in_earshot(posts, cell) and not sight.is_watched(ground, posts, cell))

  // Whoever stands on guarded ground would hear the call for a predator there.
  claim (result is :guarded) == any post in posts {
    sight.can_see(ground, post, cell) and sight.can_hear(post, cell)
  }

  if sight.is_guarded(ground, posts, cell, cell) { return :guarded }
  if sight.is_watched(ground, posts, cell) { return :watched_only }
  if sight.is_in_earshot(posts, cell) { :earshot_only } else { :dark }
}
