// How a shade is shown on the terminal.
import extra/tui { Color, Style }
import ./colors
import ./shading { Shade }

// A terminal with fewer than 256 colors can't tell the four backgrounds apart.
pub type Paint = colors | styles

pub table background_of(shade: Shade) -> Color {
  :guarded      => colors.brown
  :watched_only => colors.gray
  :earshot_only => colors.blue
  :dark         => colors.dark
}

pub fn shaded(style: Style, shade: Shade, paint: Paint) -> Style {
  match paint {
    :colors => Style { ..style, background: background_of(shade) }
    :styles => Style {
      reverse: shade is :watched_only | :guarded,
      underline: shade is :earshot_only | :guarded,
    }
  }
}
