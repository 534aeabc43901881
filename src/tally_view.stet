// The evening tally: who fed, who watched and who was chased away.
import extra/term_ui as ui
import extra/tui { Run, Style }
import ./meerkat { Meerkat, fed_belly }
import ./tally { Outcome, Tally, outcome }
import ./troop { Troop }

pub fn evening_tally(troop: Troop) {
  totals = Tally.of(troop)
  ui.panel("Evening tally", height: :fill, gap: 1, padding: (3, 1), () => {
    ui.label(totals.verdict(), style: Style { color: :numbered(214), bold: true })
    ui.column(() => {
      ui.label("        At dusk       Belly  Grubs  Turns on watch", style: Style { dim: true })
      for meerkat in troop.meerkats { tally_row(meerkat) }
    })

    ui.label(
      "{totals.fed} fed, {totals.hungry} hungry, {totals.chased_away} chased away. It takes a belly of {fed_belly} to be fed."
    )
    ui.text(credit(troop))
  })
}

table outcome_label(result: Outcome) -> (Str, u8) {
  :fed         => ("fed", 114)
  :hungry      => ("hungry", 179)
  :chased_away => ("chased away", 203)
}

fn tally_row(meerkat: Meerkat) {
  (title, color) = outcome_label(outcome(meerkat))
  ui.styled_text(
    [
      Run { text: meerkat.name.title.pad_end(8), style: Style { bold: true } },
      Run { text: title.pad_end(14), style: Style { color: :numbered(color) } },
      Run { text: "{meerkat.belly.text().pad_start(5)}{meerkat.grubs_eaten.text().pad_start(7)}" },
      Run { text: "{meerkat.turns_watched.text().pad_start(4)} " },
      Run { text: "▴".repeat(meerkat.turns_watched), style: Style { color: :numbered(220) } },
    ],
    wraps: false,
  )
}

fn credit(troop: Troop) -> Text {
  longest = troop.meerkats.map(meerkat => meerkat.turns_watched).max() else panic("there are six")
  if longest == 0 { return "Nobody stood sentry." }
  sentries = troop.meerkats.filter(meerkat => meerkat.turns_watched == longest)
  "The longest watch: {sentries.map(meerkat => meerkat.name.title).join(", ")}."
}
