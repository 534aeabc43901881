// The news, under the map or on a page of its own.
import extra/term_ui as ui
import extra/tui { Color, Run, Style }
import ./colors
import ./day { Day }
import ./marks { Occupants }
import ./news { News, sentences }

// Shows as many whole sentences as fit. Returns true if it has had to offer the rest.
pub fn news_report(day: Day, columns: Size, rows: Size) -> Bool {
  var runs = news_runs(day)
  is_too_long = tui.wrap(runs, columns).size > rows
  if is_too_long {
    runs.push(Run {
      text: "Press Enter to read the rest.",
      style: Style { color: :yellow, bold: true },
    })

    while runs.size > 1 and tui.wrap(runs, columns).size > rows { _ = runs.remove(runs.size - 2) }
  }

  ui.styled_text(runs)
  is_too_long
}

pub fn news_page(day: Day) {
  ui.panel("The news", height: :fill, padding: (1, 0), () => ui.styled_text(news_runs(day)))
}

fn news_runs(day: Day) -> List<Run> {
  told = sentences(
    day.news,
    cell => Occupants.of(day, cell).danger_mark() else panic("a fresh cry has a mark"),
  )
  told.map(sentence => Run {
    text: "{sentence.text} ",
    style: Style { color: news_color(sentence.about) },
  })
}

table news_color(item: News) -> Color {
  :chased(_, _) or :alarm(_, _)                => colors.bad
  :arrived(_, _) or :lingers(_, _)             => colors.prowling
  :gave_up(_) or :all_clear                    => colors.good
  :dawn or :woke_hungry(_) or :out_of_grubs(_) => :usual
  :too_hungry(_) or :too_hungry_in_cover(_)    => :usual
}
