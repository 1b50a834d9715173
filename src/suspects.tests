// The Suspects shelf, and where its selection goes as more is heard.
import ./entries { Entry }
import ./player { Player, down, end, left, listed }
import ./shows { caller_count }

test "s lists the suspects whatever the filters, and changing a filter shows the recordings" {
  var player = Player(1)
  screen = player.types("123s")
  expect screen.contains("Suspects (10)") and screen.contains("from 1970 (not applied here)")
  suspects = listed(screen)
  expect suspects[..2] == ["Canary Blues 1970", "Canary Blues 1967"]
  expect suspects[2..].map(row => "{row.cut_last(' ').0}") == [
    "Derby Lullaby", "Lonesome Glove", "Lonesome Pithead", "Lonesome Rocket", "One More Canary",
    "One More Jackpot", "Sunday Miner", "Sweet Miner",
  ]

  after = player.types("3")
  expect after.contains("Recordings (")
  expect after.contains("Filters: about a coal mine + green sleeve  ")
}

test "every way of setting or clearing a filter leads from the suspects to the recordings" {
  var player = Player(1)
  _ = player.types("1s" + each("", "\r"))
  expect player.types(each("1", "2", "c", "f\r\r", "f\r" + down + "\r")).contains("Recordings (")
  expect player.types("\t").contains("Artists (")
}

test "a search narrows the suspects" {
  var player = Player(1)
  screen = player.types("s/lonesome")
  expect screen.contains("Suspects (3)") and listed(screen).size == 3
}

test "the wanted record is always a suspect, and in the end the only one" (seed: u64) {
  set_time_limit(120s)
  var player = Player(seed)
  for turn in 0..caller_count {
    library = player.app.show.library
    wanted = Entry.recording(player.answer())
    for keys in ["", "6y", "4y", "5y"][..turn % 4 + 1] + ["gy"] {
      _ = player.types(keys + "s")
      rows = player.app.browser.rows(library.value)
      expect rows.any(row => row is :link(link) and link.entry == wanted)
    }

    expect player.types("").contains("Suspects (1)")
    _ = player.types("n")
  }
}

test "hearing more leaves the selection on its suspect, or on the first if that's gone" {
  var player = Player(1)
  expect listed(player.types("s" + end + "5y"))[..2] == ["Canary Blues 1967", "Canary Blues 1970"]
  expect player.types("").contains("Suspects (5)") and player.selection().contains("Sweet Miner")
  expect listed(player.types("\r4y" + left)) == ["Canary Blues 1967"]
  expect player.selection().contains("Canary Blues")
}

test "the selection follows each suspect through any questions, on the list or away from it" (
  seed: u64,
  search: Bool,
) {
  set_time_limit(120s)
  var start = Player(seed)
  _ = start.types(if search { "s/e\r" } else { "s" })
  library = start.app.show.library.value
  for at, row in start.app.browser.rows(library) {
    for (away, questions, back) in [
      ("", "5y", ""),
      ("\r", "4y", left),
      ("\r\r", "6y5y", left + left),
      ("f", "4ygy", left + left),
    ] {
      var player = Player.of(start.app)
      player.app.select(at)
      _ = player.types(away + questions + back)
      browser = player.app.browser
      expect browser.here.page == :shelf(:suspects)
      expect browser.here.selected == (browser.rows(library).find(row) else 0)
    }
  }
}
