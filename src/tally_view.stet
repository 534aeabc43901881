// The evening tally and the season's: who fed, who watched and who was chased away.
import extra/term_ui as ui
import extra/tui { Color, Run, Style }
import ./colors
import ./meerkat { Meerkat, Name, fed_belly }
import ./season { Record, Season, best_score, days_in_season, verdict }
import ./tally { Outcome, Tally, outcome }
import ./troop { Troop }

// The season hasn't kept this evening yet.
pub fn evening_tally(troop: Troop, season: Season) {
  totals = Tally.of(troop)
  is_last_day = season.today() == days_in_season
  ui.panel("Evening tally", height: :fill, gap: 1, padding: (3, 1), () => {
    ui.label(totals.verdict(is_last_day), style: Style { color: colors.accent, bold: true })
    ui.column(() => {
      ui.label("        At dusk       Belly  Grubs  Turns on watch", style: Style { dim: true })
      for meerkat in troop.meerkats { tally_row(meerkat) }
    })

    ui.label(
      "{totals.fed} fed, {totals.hungry} hungry, {totals.chased_away} chased away. It takes a belly of {fed_belly} to be fed."
    )
    ui.text(credit(troop))
    ui.label("Score so far: {season.score() + totals.fed} out of {best_score}.")
  })
}

table outcome_label(result: Outcome) -> (Str, Color) {
  :fed         => ("fed", colors.good)
  :hungry      => ("hungry", colors.caution)
  :chased_away => ("chased away", colors.bad)
}

fn tally_row(meerkat: Meerkat) {
  (title, color) = outcome_label(outcome(meerkat))
  ui.styled_text(
    [
      Run { text: meerkat.name.title.pad_end(8), style: Style { bold: true } },
      Run { text: title.pad_end(14), style: Style { color } },
      Run { text: "{meerkat.belly.text().pad_start(5)}{meerkat.grubs_eaten.text().pad_start(7)}" },
      Run { text: "{meerkat.turns_watched.text().pad_start(4)} " },
      Run { text: "▴".repeat(meerkat.turns_watched), style: Style { color: colors.sentry } },
    ],
    wraps: false,
  )
}

fn credit(troop: Troop) -> Text {
  longest = troop.meerkats.map(meerkat => meerkat.turns_watched).max() else panic("there are six")
  if longest == 0 { return "Nobody stood sentry." }
  sentries = troop.meerkats.filter(meerkat => meerkat.turns_watched == longest)
  "The longest watch: {sentries.map(meerkat => meerkat.name.title).join(", ")}."
}

// With five days of "chased away", a row takes up the panel's whole width.
const name_columns = 6
const day_columns = 12

pub fn season_tally(season: Season) {
  ui.panel("The season's tally", height: :fill, gap: 1, padding: (1, 1), () => {
    ui.label(verdict(season.score()), style: Style { color: colors.accent, bold: true })
    ui.column(() => {
      days = List.filled_by(days_in_season, index => "Day {index + 1}".pad_end(day_columns))
      ui.label("Turns on", style: Style { dim: true }, align: :right)
      ui.label(
        " ".repeat(name_columns) + days.join("").trim_end() + "Grubs  watch".pad_start(17),
        style: Style { dim: true },
      )
      for who, name in Name.all { season_row(name, season.record_of(who)) }
    })

    ui.label(
      "Score: {season.score()} out of {best_score}, at a point for each meerkat fed at each dusk."
    )
  })
}

fn season_row(name: Name, record: Record) {
  var runs: List<Run> = [
    Run { text: name.title.pad_end(name_columns), style: Style { bold: true } },
  ]
  for result in record.outcomes {
    (title, color) = outcome_label(result)
    runs.push(Run { text: title.pad_end(day_columns), style: Style { color } })
  }

  runs.push(Run {
    text: record.grubs_eaten.text().pad_start(3) + record.turns_watched.text().pad_start(7),
  })

  ui.styled_text(runs, wraps: false)
}
