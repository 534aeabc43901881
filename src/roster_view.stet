// The list of meerkats beside the map.
import extra/term_ui as ui
import extra/tui { Color, Run, Style }
import ./cell { Cell }
import ./colors
import ./meerkat { Meerkat, fed_belly, full_belly }
import ./troop { Member, Troop }
import ./warning { Warning, warning_for }

pub fn roster(troop: Troop, posts: [Cell], picked: Member) {
  for who, meerkat in troop.meerkats {
    is_picked = who == picked
    ui.styled_text(
      [
        Run { text: if is_picked { "▸" } else { " " } },
        Run { text: badge(meerkat), style: badge_style(meerkat, is_picked) },
        Run { text: " {meerkat.name.title.pad_end(6)}", style: Style { bold: is_picked } },
        Run { text: activity(meerkat).title, style: Style { color: activity(meerkat).color } },
        warning_run(warning_for(meerkat, troop.ground, posts)),
      ],
      wraps: false,
    )
    belly_bar(meerkat)
  }
}

table warning_run(warning: Warning?) -> Run {
  none             => Run { text: "" }
  some(:unguarded) => Run { text: " unguarded", style: Style { color: colors.bad } }
  some(:exposed)   => Run { text: " exposed", style: Style { color: colors.caution } }
}

// The mark across the bar is what the meerkat needs by dusk.
fn belly_bar(meerkat: Meerkat) {
  color = if meerkat.is_fed() {
    colors.good
  } else if meerkat.belly > fed_belly / 3 {
    colors.caution
  } else {
    colors.bad
  }

  var runs: List<Run> = [Run { text: " {meerkat.belly.text().pad_start(2)} " }]
  for level in 0..full_belly {
    if level == fed_belly { runs.push(Run { text: "┃" }) }
    runs.push(
      if level < meerkat.belly {
        Run { text: "■", style: Style { color } }
      } else {
        Run { text: "·", style: Style { dim: true } }
      }
    )
  }

  ui.styled_text(runs, wraps: false)
}

table Activity | title: Str    | mark: Str | color: Color {
  idle         | "idle"        | "?"       | colors.idle
  walking      | "walking"     | "»"       | colors.walking
  digging      | "digging"     | "▾"       | colors.digging
  watching     | "sentry"      | "▴"       | colors.sentry
  fleeing      | "fleeing"     | "!"       | colors.fleeing
  hiding       | "in a burrow" | "Ω"       | colors.burrow
  gone         | "chased away" | "×"       | colors.bad
}

fn activity(meerkat: Meerkat) -> Activity {
  match (meerkat.state, meerkat.order.job) {
    (:chased_away, _) => :gone
    (:fleeing(_), _) => :fleeing
    (:hiding(_), _) => :hiding
    (:out, _) if not meerkat.is_at_work() => :walking
    (:out, :wait | :sleep_in) => :idle
    (:out, :dig) => :digging
    (:out, :watch) => :watching
  }
}

// How a meerkat looks, both here and on the map: the key that picks it, and what it's doing.
pub fn badge(meerkat: Meerkat) -> Text { "{Int(meerkat.name) + 1}{activity(meerkat).mark}" }

pub fn badge_style(meerkat: Meerkat, is_picked: Bool) -> Style {
  background = if is_picked { colors.picked } else { activity(meerkat).color }
  Style { color: colors.dark_ink, background, bold: true, underline: is_picked }
}
