// What the page's words and buttons show of the game.
import ./game { Game }

// The report and the wall's line take a search of the cave, so they're worked out this many
// milliseconds apart.
const report_interval = 400.0

pub data Readout {
  has_cuts: Bool = false,
  report: Text = "",
  is_wall_waiting: Bool = false,
  reported_at: F64? = none,
}

pub var shown = Readout {}

pub fn start_afresh() { @shown = Readout {} }

pub fn note_cuts(game: Game) { @shown.has_cuts = game.hand.has_cuts() }

pub fn report_if_due(game: Game, now: F64) {
  if @shown.reported_at is some(last) and now - last <= report_interval { return }
  @shown.report = game.status()
  @shown.is_wall_waiting = game.is_wall_waiting_for_fish()
  @shown.reported_at = now
}
