// Shades the map by what the sentries can see, and by how far their calls carry.
import extra/tui { Style }
import ./cell { Cell }
import ./ground { Ground }
import ./sight

pub table Shade | background: u8 {
  dark          | 234
  earshot       | 17
  watched       | 239
  guarded       | 94  // watched by a sentry who is in earshot
}

pub fn shade_at(ground: Ground, posts: [Cell], cell: Cell) -> Shade {
  claim (result is :watched | :guarded) == sight.is_watched(ground, posts, cell)
  claim (result is :earshot)
    == (sight.is_in_earshot(posts, cell) and not sight.is_watched(ground, posts, cell))

  // Whoever stands on guarded ground would hear the call for a predator there.
  claim (result is :guarded) == any post in posts {
    sight.can_see(ground, post, cell) and sight.can_hear(post, cell)
  }

  if sight.is_covered(ground, posts, cell, cell) { return :guarded }
  if sight.is_watched(ground, posts, cell) { return :watched }
  if sight.is_in_earshot(posts, cell) { :earshot } else { :dark }
}

// A terminal with fewer than 256 colors can't tell the four backgrounds apart.
pub type Paint = colors | styles

pub fn shaded(style: Style, shade: Shade, paint: Paint) -> Style {
  match paint {
    :colors => Style { ..style, background: :numbered(shade.background) }
    :styles => Style {
      reverse: shade is :watched | :guarded,
      underline: shade is :earshot | :guarded,
    }
  }
}
