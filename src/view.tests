// What the screen shows, that it fits 80 by 24, and what a terminal of another size changes.
import ./details { Topic, fact }
import ./player {
  Player, any_keys, bottom_line, page_down, record_warning, routes, too_small, unwrapped,
}

test "a record's line is sung above the caller's reply, until a question takes its place" {
  var player = Player(1)
  sung = "♪ Save me some daylight, I'm up at six ♪"
  expect unwrapped(player.types("spy")).contains("{sung} “No, no. That's not the one")
  screen = unwrapped(player.types("4y"))
  expect not screen.contains(sung)
  expect screen.contains("You: Anything stand out? “The strings come in at the end.”")
}

test "the bottom line has the keys for browsing, for a search and for a call that's over" {
  var player = Player(1)
  expect bottom_line(player.types(""))
    == "1-6 detail  Enter open  Esc back  p play  f filter  ? all keys  q quit"

  searching = player.types("/blue")
  expect searching.contains("Recordings (64)")
  expect bottom_line(searching) == "Enter keep the search  Esc drop it"
  dropped = player.types("\x1b")
  expect dropped.contains("Recordings (630)") and not dropped.contains("Name has:")

  ended = player.types("gy")
  expect ended.contains("“Oh. Well, thanks for trying.”")
  expect bottom_line(ended) == "n next  Enter open  Esc back  q quit"
}

test "all that a caller says, and every note, fits on an 80 by 24 screen" (seed: u64) {
  var player = Player(seed)
  for _ in 0..caller_count {
    for keys in ["", "4y", "5y", "6y", "gy"] {
      (call, _) = player.types(keys).cut_text("╰")
      expect not call.contains("…") and call.contains("│ 3 ")
    }

    _ = player.types("n")
  }
}

test "the longest names fit at 80 by 24, with six filters on and the reminder in an offer" (
  seed: u64,
) {
  set_time_limit(120s)
  var player = Player(seed)
  library = player.app.show.library.value
  longest = player.longest()
  title = library.recordings[longest].title
  act = library.artists[library.recordings[longest].artist].name
  for _ in 0..caller_count {
    _ = player.cues(longest)
    expect player.types("nmxp").contains(" You crossed it off. y/n")
    for keys in ["", "n4y5y6y123456s", "/", "\rpy"] {
      screen = player.types(keys)
      (call, _) = screen.cut_text("╰")
      expect not call.contains("…") and call.contains("{title} by {act}")
      expect not player.selection().is_blank()
      expect screen.count("╰") == 2
    }

    expect player.app.show.call().status == :delighted
    _ = player.types("n")
  }
}

test "the fullest screen fits 80 by 24, with every filter on and the longest offer" (seed: u64) {
  set_time_limit(120s)
  var player = Player(seed)
  library = player.app.show.library.value
  longest = player.longest()
  for wrong in library
      .recordings_where(_ => true)
      .filter(id => id != player.answer() and id != longest)
      .last_items(2) {
    _ = player.cues(wrong)
    _ = player.types("y")
  }

  for topic in Topic.all {
    note = fact(library.recordings[longest], topic).note(library)
    _ = player.types("f/{topic.name}\r\r/{note}\r\r")
  }

  expect player.app.browser.filters.size == Topic.all.size
  for keys in ["/{library.recordings[longest].title}\rmxp", "n\r/ \rp"] {
    screen = player.types(keys)
    expect unwrapped(screen).ends_with("{record_warning} You crossed it off. y/n")
    (call, _) = screen.cut_text("╰")
    expect not call.contains("…") and not screen.contains("…─") and screen.count("╰") == 2
    expect not player.selection().is_blank()
  }
}

test "the help and the first call say when the terminal is too small" {
  size = each((120, 12), (79, 24), (80, 23), (30, 5), (80, 24))
  var player = Player.of(App(1), size)
  for keys in ["", "\r"] {
    expect player.types(keys).contains(too_small) == (size != (80, 24))
  }
}

test "the warning comes and goes with a resize, and the call is as it was" {
  var player = Player(1)
  expect not player.types("1").contains(too_small)
  expect player.resizes((60, 15)).contains(too_small)
  screen = player.resizes((80, 24))
  expect not screen.contains(too_small)
  expect screen.contains("Filters: about a coal mine") and screen.contains("♥♥♥♥♥")
}

test "every screen starts with the whole warning if it's too small, and else with the name" {
  set_time_limit(120s)
  var player = Player(1)
  _ = player.types(each(routes))
  for columns in [30, 45, 79, 80, 200] {
    for rows in [5, 6, 12, 23, 24, 60] {
      screen = player.resizes((columns, rows))
      is_small = columns < 80 or rows < 24
      expect screen.starts_with(" {too_small}") == is_small
      expect screen.starts_with(" ● ON AIR  The Request Line") == not is_small
      expect not (is_small and screen.contains("ON AIR"))
    }
  }
}

test "no resize changes the game, even while an offer stands" (columns: u8, rows: u8) {
  set_time_limit(120s)
  start = Player(1)
  for route in routes {
    var player = Player.of(start.app)
    _ = player.types(route)
    before = player.app
    _ = player.resizes((columns, rows / 4))
    expect player.app == before
  }
}

test "keys do the same in a terminal of any size" (choices: [u8; 20], columns: u8, rows: u8) {
  set_time_limit(120s)
  var usual = Player(1), resized = Player(1)
  _ = resized.resizes((columns, rows / 4))
  keys = any_keys.filter(key => key != page_down)  // How far that goes depends on the height.
  for choice in choices {
    _ = usual.types(keys[choice % keys.size])
    _ = resized.types(keys[choice % keys.size])
    expect resized.app == usual.app
  }
}
