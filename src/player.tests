// The player that the tests of the screen share. A Session runs the view with no terminal.
import extra/term_ui as ui
import extra/tui
import ./app { App }
import ./library { RecordingId }
import ./shows { caller_count }
import ./view

pub const down = "\x1b[B"
pub const left = "\x1b[D"
pub const right = "\x1b[C"
pub const page_down = "\x1b[6~"
pub const home = "\x1b[H"
pub const end = "\x1b[F"
pub const ctrl_h = "\x08"

// y is here three times, so that offers are often accepted.
pub const any_keys: List<Str> = [
  "1",
  "2",
  "3",
  "4",
  "5",
  "6",
  "p",
  "g",
  "n",
  "y",
  "y",
  "y",
  "f",
  "c",
  "s",
  "x",
  "m",
  "/",
  "?",
  "e",
  "é",
  "\t",
  "\r",
  "\x1b",
  "\x7f",
  down,
  left,
  "\x1b[A",
  page_down,
  end,
]

// Keys that lead from the first call to each screen, and to each kind of page in the library.
pub const routes: List<Text> = [
  "",
  "?",
  "\t" + down,
  "123\r",
  "123\r\r",
  "\t\t\r",
  "\t\t\t\r",
  "123s",
  "sxp",
  "sm",
  "sm" + down + "py",
  "123f",
  "f\r",
  "/Blue" + down,
  "/Blue\r",
  "/xyz\r",
  "\tp",
  "4",
  "123\r" + down.repeat(6) + "p",
  "g",
  "q",
  "4ypy",
  "gy",
  "gyn".repeat(caller_count),
]

// The warnings, as the screen words them.
pub const too_small = "Too small: needs 80 by 24"
pub const last_warning = "That's the last: they'll hang up."
pub const record_warning = "If wrong, 2 ♥, and they'll hang up."

// The bytes that a terminal sends for a paste.
pub fn pasted(text: Str) -> Text { "\x1b[200~{text}\x1b[201~" }

// The screen's words with one space between them, so that they read on from row to row.
pub fn unwrapped(screen: Str) -> Text { screen.replace("│", " ").words().list().join(" ") }

pub fn bottom_line(screen: Str) -> Text {
  (screen.lines().last() else panic("the screen has rows")).trim()
}

// The title and year in each row of a shelf of recordings.
pub fn listed(screen: Str) -> List<Text> {
  (_, some(rows)) = screen.cut_text(" Year Notes") else panic("it isn't a shelf of recordings")
  rows.lines().filter(line => line.contains(" · ")).map(line => {
    Text.from_chars(line.char_list()[9..35]).words().list().join(" ")
  })
}

pub data Player { app: App, session: ui.Session }

// Starts a show, and leaves the help for the first call.
pub fn Player.new(seed: u64, size: (Int, Int) = (80, 24)) -> Player {
  var player = Player.of(App(seed), size)
  expect player.types("").contains("How to play")
  _ = player.types("\r")
  player
}

// Takes up a game as it stands, with no key pressed.
pub fn Player.of(take app: App, size: (Int, Int) = (80, 24)) -> Player {
  Player { app, session: ui.Session.new(size) }
}

pub fn Player.frame(edit self) -> tui.Frame {
  @session.render((edit provider) => with ui.View = edit provider { view.draw(edit @app) })
}

// Returns the text on the screen after these keys are typed.
pub fn Player.types(edit self, keys: Str) -> Text {
  @session.send_keys(keys)
  @frame().text()
}

pub fn Player.resizes(edit self, size: (Int, Int)) -> Text {
  @session.resize(size)
  @types("")
}

// The text of the highlighted row.
pub fn Player.selection(edit self) -> Text { ui.highlighted_text(@frame()) }

pub fn Player.answer(self) -> RecordingId { @app.show.call().request.answer }

// The recording whose title and act take the most room.
pub fn Player.longest(self) -> RecordingId {
  library = @app.show.library.value
  library.recordings_where(_ => true).max_by(id => {
    recording = library.recordings[id]
    recording.title.size + library.artists[recording.artist].name.size
  }) else panic("the library has recordings")
}

// Finds a recording on the shelf by its title, and offers to play it.
pub fn Player.cues(edit self, id: RecordingId) -> Text {
  library = @app.show.library
  _ = @types("c/{pasted(library.recordings[id].title)}\r")
  rows = @app.browser.rows(library.value)
  row = rows.find_where(row => row is :link(link) and link.entry == :recording(id))
  @types(down.repeat(row else panic("it isn't on the shelf")) + "p")
}

pub fn Player.plays_answer(edit self) -> Text {
  _ = @types("s")
  _ = @cues(@answer())
  @types("y")
}

// Finds an entry by its name on the shelf that `tabs` lead to from Suspects, and names it.
pub fn Player.names(edit self, tabs: Size, name: Str, notes: Str = "") -> Text {
  _ = @types("s" + "\t".repeat(tabs) + "/{name}\r")
  for _ in @app.browser.rows(@app.show.library.value) {
    if @selection().contains(notes) { return @types("m") }
    _ = @types(down)
  }

  panic("{name} isn't on that shelf")
}
