// The state of the interface, and what the player can do to it.
import ./cell { Cell, all_cells }
import ./day { Danger, Day }
import ./meerkat { Job }
import ./season { Season }
import ./troop { Member, troop_size }

// What fills the screen, under the top line.
pub type Page =
  | help
  | planning
  // This stays up until the player has had a look, even after the day's last turn.
  | danger(Danger)
  // All of the news. It keeps the DANGER screen, if that's where it was opened from.
  | news(Danger?)
  | evening_tally
  | season_tally

pub data App {
  season: Season,
  // This attempt at the season's latest day.
  day: Day,
  page: Page = :planning,
  cursor: Cell,
  picked: Member = 0,
  is_previewing: Bool = false,
  // The question is asked over whichever page is up.
  is_confirming_quit: Bool = false,
  // Why the last order couldn't be carried out, or what came of taking one back.
  notice: Text = "",
}

pub fn App.new(number: u32) -> App { App.at_dawn(Season.new(number)) }

// Nothing but the season carries over from an earlier day, or an earlier attempt.
pub fn App.at_dawn(take season: Season) -> App {
  App { season, day: season.dawn, cursor: season.first_ground.burrows[0].at }
}

pub fn App.keep_day(edit self) {
  require @day.is_over() and not @season.is_over()

  claim @season.dusks == old @season.dusks + [old @day.troop]
  claim @season.is_over() or @day == @season.dawn

  @season.keep(@day)
  if @season.is_over() { @page = :season_tally } else { self = App.at_dawn(@season) }
}

pub fn App.retry_day(edit self) {
  // The attempt leaves no trace.
  claim @season == old @season and @day == @season.dawn

  self = App.at_dawn(@season)
}

pub fn App.open_news(edit self) { @page = :news(@shown_danger()) }

pub fn App.close_page(edit self) {
  @page = if @page is :news(some(danger)) { :danger(copy danger) } else { @next_page() }
}

// Where play goes on, when there's no DANGER screen left to look at.
fn App.next_page(self) -> Page {
  if @day.is_over() { :evening_tally } else { :planning }
}

pub fn App.is_mid_season(self) -> Bool {
  (@season.today() > 1 or @day.turns_played > 0) and not @season.is_over()
}

// The cursor stops at the edge of the map.
pub fn App.move_cursor(edit self, dx: Int, dy: Int) {
  if @cursor.shifted(dx, dy) is some(next) { @cursor = next }
}

// The cursor stays where it is, so that several meerkats can be sent to one place.
pub fn App.pick(edit self, who: Member) { @picked = who }

pub fn App.pick_next(edit self, step: Int) { @pick((@picked + step).floor_mod(troop_size)) }

// All that the player can do to the day itself.
pub type Command = order(Job) | bolt | resume_work | take_back | end_turn

// Any command ends a preview, even one that's refused, so that the player sees what came of it.
pub fn App.carry_out(edit self, command: Command) {
  @is_previewing = false
  match command {
    :order(job) => @day.troop.give_order(@picked, job, @cursor) catch refusal {
      @notify(refusal.reason())
    }
    :bolt => @day.troop.bolt(@picked)
    :resume_work => @day.troop.resume_work()
    :take_back => @take_back()
    :end_turn => {
      @page = if @day.end_turn() is some(danger) { :danger(danger) } else { @next_page() }
    }
  }
}

fn App.take_back(edit self) {
  // It costs nothing, and only the meerkats' places and jobs can change.
  claim @season == old @season and @day == Day { ..old @day, troop: @day.troop }
  claim @day.troop.ground == old @day.troop.ground
  claim every who in 0..troop_size {
    @day.troop.meerkats[who].has_fared_as((old @day.troop.meerkats)[who])
  }

  @day.troop.take_back(@picked) catch refusal {
    @notify(refusal.reason())
    return
  }

  @notify("is back as the turn began")
}

// Says something of the picked meerkat, on the line under the map.
fn App.notify(edit self, words: Str) {
  @notice = "{@day.troop.meerkats[@picked].name.title} {words}."
}

fn App.shown_danger(self) -> read Danger? {
  match @page {
    :danger(danger) | :news(some(danger)) => danger
    :help | :planning | :news(none) | :evening_tally | :season_tally => none
  }
}

pub fn App.shown_day(self) -> read Day {
  if @shown_danger() is some(danger) { danger.day } else { @day }
}

// The mounds that are watched from, at the moment that's on the screen.
pub fn App.shown_posts(self) -> List<Cell> {
  if @shown_danger() is some(danger) { danger.posts } else { @day.troop.posts() }
}

// The mounds that the map is shaded from. A preview shows what a sentry would see and reach from
// the mound nearest the cursor, before anyone is sent there.
pub fn App.shaded_posts(self) -> List<Cell> {
  if not @is_previewing { return @shown_posts() }
  mounds = all_cells.filter(cell => @day.troop.ground.terrain_at(cell) is :mound)
  [mounds.min_by(cell => cell.distance_squared(@cursor)) else panic("every map has mounds")]
}
