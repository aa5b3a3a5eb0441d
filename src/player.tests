// Plays the game by its keys, and looks at the whole screen. A Session needs no terminal.
import extra/term_ui as ui
import extra/tui
import ./game { Game }
import ./panel
import ./sight { cells_in }
import ./snapshot { Snapshot, blank_board }
import ./view

pub data Player {
  game: Game = Game.new(),
  is_unsaved: Bool = false,
  backlog: Duration = 0s,
  session: ui.Session = ui.Session.new((80, 24)),
}

pub fn Player.frame(edit self) -> tui.Frame {
  edit game = @game
  @session.render((edit provider) => with ui.View = edit provider {
    view.show(edit game, @is_unsaved, @backlog)
  })
}

pub fn Player.look(edit self) -> Text { @frame().text() }

pub fn Player.press(edit self, keys: Str) -> Text {
  _ = @look()
  @session.send_keys(keys)
  @look()
}

// The time from one frame to the next, in milliseconds.
pub type Delay = Int where 40 <= it <= 1000

// Lets time pass as the terminal would, with a frame for each of the view's timers.
pub fn Player.wait(edit self, time: Duration) {
  var left = time
  while left > 0s {
    step = min(@session.next_timeout() else left, left)
    @session.advance(step)
    _ = @frame()
    left -= step
  }
}

pub fn screen_after(keys: Str) -> Text {
  var player = Player {}
  player.press(keys)
}

pub fn shown_time_lapse(screen: Str) -> Int? {
  (_, rest) = screen.cut_text("running ×")
  line = (try rest).lines()[0]
  (try line.words().first()).to_int()
}

pub fn Player.panel_lines(edit self) -> List<Text> {
  @look().lines().map(line => {
    var text = ""
    for symbol in line.char_list().first_items(panel.width) { text.push_char(symbol) }
    copy text.trim_end()
  })
}

pub fn Player.snapshot(edit self) -> Snapshot {
  screen = @frame()
  var board = blank_board((screen.columns, screen.rows))
  for cell in cells_in(screen).filter(cell => cell.column >= panel.width) {
    board.put(cell.column - panel.width, cell.row - 1, "{cell.symbol}", cell.style)
  }

  Snapshot.of(@game, board)
}
