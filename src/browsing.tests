// Going round the shelves, following links, and the filters and marks.
import ./details { fits }
import ./entries { Link }
import ./player { Player, down, left, right, unwrapped }

test "Tab goes round the shelves" {
  var player = Player(1)
  expect player.types("").contains("Recordings ({player.app.show.library.recordings.size})")
  expect player.types("\t").contains("Artists ({player.app.show.library.artists.size})")
  expect player.types("\t\t\t").contains("Suspects (")
  expect player.types("\t").contains("Recordings (")
}

test "Enter follows links, and Left comes back" {
  var player = Player(1)
  shelf = player.types(down)
  expect player.types("\r").contains("Recording: ")
  expect player.types(down + "\r").contains("Musician: ")
  expect player.types(left + left) == shelf
}

// How many links a page lists.
fn link_count(screen: Str) -> Int {
  (_, some(rows)) = screen.cut_text(" Notes ") else panic("it has no list of links")
  rows.lines().count(line => line.starts_with("│") and not unwrapped(line).is_empty())
}

test "Right opens a page, and Esc drops the page's search before it goes back" {
  var player = Player(1)
  page = player.types("123" + right)
  expect page.contains("Recording: Canary Blues") and link_count(page) == 7
  expect link_count(player.types("/priv\r")) == 1
  expect player.selection().contains("Private Mercies")
  expect player.types("\x1b") == page

  shelf = player.types("\x1b")
  expect shelf.contains("Recordings (1)")
  expect shelf.contains("Filters: about a coal mine + green sleeve + from 1970 ")
}

test "a number filters by a detail that's been heard, and again takes it off" {
  var player = Player(1)
  screen = player.types("123")
  expect screen.contains("Recordings (1)") and screen.contains("✓✓✓    Canary Blues")
  expect player.types("3").contains("3 [ ] from 1970")
}

test "setting or clearing a filter on Artists stays on that shelf" {
  var player = Player(1)
  expect player.types("\t1").contains("Artists (23)") and player.app.browser.here.selected == 0
  expect unwrapped(player.selection()).starts_with("··· Cal Grady ")
  expect player.types("c").contains("Artists (39)")
}

test "turning on every detail but the wrong one leaves the answer alone" (seed: u64) {
  var player = Player(seed)
  _ = player.types("4y5y6y")
  request = copy player.app.show.call().request
  answer = copy player.app.show.library.recordings[request.answer]
  for slot, detail in request.details {
    if fits(answer, detail) { _ = player.types("{slot + 1}") }
  }

  expect player.types("").contains("Recordings (1)")
  has_sharp_question =
    request.details[3..].any(detail => detail is :year(_) | :artist(_) | :singer(_))
  expect player.types("py").contains("+{if has_sharp_question { 200 } else { 400 }} listeners")
}

test "a filter is chosen in two steps, and c clears it" {
  var player = Player(1)
  expect player.types("f\r").contains("Filter by subject")
  expect player.types("\r").contains("Filters: about a bank robbery")
  expect player.types("c").contains("Filters: none")
}

test "f twice opens the filters once, so one Esc leaves them" {
  var player = Player(1)
  expect player.types("ff").contains("Filter ─")
  expect player.types("\x1b").contains("Recordings (630)")
}

test "a filter can be taken off by itself, even when nothing passes" {
  var player = Player(1)
  expect player.types("f/artist\r\r/Otters\r\r13").contains("Nothing fits")
  expect player.types("f/artist\r\r").contains("│ any artist ")
  expect player.types("\r").contains("Filters: about a coal mine + from 1970  ")
}

test "choosing the value that's already on leaves the number of recordings beside it" {
  var player = Player(1)
  values = player.types("3f" + down + "\r/1970\r")
  expect values.contains("Filters: from 1970") and values.contains(" 20 recordings")
  expect player.types("\r").contains("Recordings (20)")
}

test "the marks say nothing about details that haven't been heard" {
  var player = Player(1)
  for line in player.types("").lines() { expect line.count("✓") + line.count("✗") <= 3 }
}

test "each row on the screen has its own recording's marks, in the order of the notes" (seed: u64) {
  set_time_limit(120s)
  var player = Player(seed)
  library = player.app.show.library
  details = copy player.app.show.call().request.details
  for (keys, heard) in [("1", "123"), ("5y", "1235"), ("4y6y", "123456")] {
    lines = player.types(keys)
      .lines()
      .filter(line => line.contains("✓") or line.contains("✗"))
      .map(line => "{line}")
    expect lines.size >= 5
    rows = player.app.browser.rows(library.value)
    for at, line in lines {
      :link(Link { entry: :recording(id), .. }) = rows[at] else panic("it isn't a recording")
      recording = library.recordings[id]
      var marks = ""
      for slot, detail in details {
        verdict = if fits(recording, detail) { "✓" } else { "✗" }
        marks.add(if heard.contains("{slot + 1}") { verdict } else { " " })
      }

      expect line.starts_with("│ {marks} {recording.title.first_bytes(20)}")
    }
  }
}
