// The list of meerkats beside the map.
import extra/term_ui as ui
import extra/tui { Run, Style }
import ./cell { Cell }
import ./meerkat { Meerkat, fed_belly, full_belly }
import ./troop { Member, Troop }
import ./warning { Warning, warning_for }

pub fn roster(troop: Troop, posts: [Cell], selected: Member) {
  for who, meerkat in troop.meerkats {
    is_selected = who == selected
    ui.styled_text(
      [
        Run { text: if is_selected { "▸" } else { " " } },
        Run { text: badge(meerkat), style: badge_style(meerkat, is_selected) },
        Run { text: " {meerkat.name.title.pad_end(6)}", style: Style { bold: is_selected } },
        Run {
          text: activity(meerkat).title,
          style: Style { color: :numbered(activity(meerkat).color) },
        },
        warning_run(warning_for(meerkat, troop.ground, posts)),
      ],
      wraps: false,
    )
    belly_bar(meerkat)
  }
}

table warning_run(warning: Warning?) -> Run {
  none             => Run { text: "" }
  some(:unguarded) => Run { text: " unguarded", style: Style { color: :numbered(203) } }
  some(:exposed)   => Run { text: " exposed", style: Style { color: :numbered(179) } }
}

// The mark across the bar is what the meerkat needs by dusk.
fn belly_bar(meerkat: Meerkat) {
  color: u8 = if meerkat.is_fed() { 114 } else if meerkat.belly > fed_belly / 3 { 179 } else { 203 }
  var runs: List<Run> = [Run { text: " {meerkat.belly.text().pad_start(2)} " }]
  for level in 0..full_belly {
    if level == fed_belly { runs.push(Run { text: "┃" }) }
    runs.push(
      if level < meerkat.belly {
        Run { text: "■", style: Style { color: :numbered(color) } }
      } else {
        Run { text: "·", style: Style { dim: true } }
      }
    )
  }

  ui.styled_text(runs, wraps: false)
}

table Activity | title: Str    | mark: Str | color: u8 {
  idle         | "idle"        | "?"       | 250
  walking      | "walking"     | "»"       | 152
  digging      | "digging"     | "▾"       | 150
  watching     | "sentry"      | "▴"       | 220
  fleeing      | "fleeing"     | "!"       | 209
  hiding       | "in a burrow" | "Ω"       | 123
  gone         | "chased away" | "×"       | 203
}

fn activity(meerkat: Meerkat) -> Activity {
  match (meerkat.state, meerkat.order.job) {
    (:chased_away, _) => :gone
    (:fleeing(_), _) => :fleeing
    (:hiding(_), _) => :hiding
    (:out, _) if not meerkat.is_at_work() => :walking
    (:out, :wait | :sleep_in) => :idle
    (:out, :dig) => :digging
    (:out, :watch) => :watching
  }
}

// How a meerkat looks, both here and on the map: the key that selects it, and what it's doing.
pub fn badge(meerkat: Meerkat) -> Text { "{Int(meerkat.name) + 1}{activity(meerkat).mark}" }

pub fn badge_style(meerkat: Meerkat, is_selected: Bool) -> Style {
  color = if is_selected { 231 } else { activity(meerkat).color }
  Style { color: :numbered(16), background: :numbered(color), bold: true, underline: is_selected }
}
