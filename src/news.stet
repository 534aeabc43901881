// What the player is told after a turn.
import ./meerkat { Name }

pub type News = dawn | too_hungry(Name) | out_of_grubs(Name)

pub fn News.text(self) -> Text {
  match self {
    :dawn => "Dawn. Post a sentry with w, set the others digging with d, then press Space."
    :too_hungry(name) => "{name.title} is too hungry to stand sentry, and goes to look for food."
    :out_of_grubs(name) => "{name.title} has run out of grubs, and needs a new order."
  }
}
