// A Session runs the view with no terminal.

const down = "\x1b[B"
const left = "\x1b[D"

type Player { app: App, session: ui.Session }

fn Player.new(seed: u64, size: (Int, Int) = (80, 24)) -> Player {
  Player { app: App(seed), session: ui.Session.new(size) }
}

// Returns the text on the screen after these keys are typed.
fn Player.types(edit self, keys: Str) -> Text {
  @session.send_keys(keys)
  frame = @session.render((edit provider) => with ui.View = edit provider { draw(edit @app) })
  frame.text()
}

test "Tab goes round the shelves" {
  var player = Player(1)
  expect player.types("").contains("Recordings ({player.app.show.library.recordings.size})")
  expect player.types("\t").contains("Artists ({player.app.show.library.artists.size})")
  expect player.types("\t\t\t").contains("Recordings (")
}

test "Enter follows links, and Left comes back" {
  var player = Player(1)
  shelf = player.types(down)
  expect player.types("\r").contains("Recording: ")
  expect player.types(down + "\r").contains("Musician: ")
  expect player.types(left + left) == shelf
}

test "a filter is chosen in two steps, and c clears it" {
  var player = Player(1)
  expect player.types("f\r").contains("Filter by subject")
  expect player.types("\r").contains("Filters: about a bank robbery")
  expect player.types("c").contains("Filters: none")
}

test "while a search is typed, letters aren't commands" {
  var player = Player(1)
  screen = player.types("/qfé")
  expect screen.contains("Name has: qfé_") and screen.contains("Nothing fits")
  expect player.types("\x7f\x7f\x7fblues\r").contains(" Blues ")
  expect not player.session.has_quit()
}
