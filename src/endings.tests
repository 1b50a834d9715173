// How a call ends, and the tally that closes the show.
import ./player { Player, bottom_line, down, unwrapped }
import ./shows { caller_count }

test "the first call goes as README.md says" {
  var player = Player(1)
  opening = player.types("")
  for words in ["Walter, a beekeeper", "about a coal mine", "green sleeve", "from 1970"] {
    expect opening.contains(words)
  }

  expect player.types("s").contains("Suspects (10)")
  expect unwrapped(player.selection()).starts_with("✓✓✓ Canary Blues 1970 The Paper Badgers")
  expect player.types("m").contains("Your mix-up: Canary Blues by The Paper Badgers")
  _ = player.types(down)
  expect unwrapped(player.selection()).starts_with("✓✓✗ Canary Blues 1967")
  expect player.types("p").contains("Play Canary Blues by The Wooden Postmen?")
  expect player.types("y").contains("2,200 listeners")
  expect player.types("n").contains("Caller 2 of 8")
}

test "the right record wins listeners and explains the mistake, and n takes the next call" {
  var player = Player(1)
  expect player.types("n").contains("Caller 1 of 8")
  _ = player.cues(player.answer())
  screen = player.types("y")
  expect screen.contains("2,000 listeners") and screen.contains("It was Canary Blues by ")
  next = player.types("n")
  expect next.contains("Caller 2 of 8")
    and next.contains("Filters: none")
    and next.contains("♥♥♥♥♥")
}

test "however a call ends, it shows the answer and all six details, and crosses the wrong one" {
  var player = Player(1)
  right_record = "123\r" + down.repeat(3) + "py"
  three_wrong_records = ("py" + down).repeat(3)
  (call, _) = player.types(each(right_record, three_wrong_records, "gy")).cut_text("╰")
  expect call.contains("It was Canary Blues by The Wooden Postmen") and not call.contains(" ask ")
  expect call.count("] ") == 6 and call.count("✗") == 1 and call.contains("from 1970 ✗")
  expect player.app.browser.here.page == :entry(:recording(player.answer()))
}

test "a show ends with a tally of every caller" {
  var player = Player(1)
  _ = player.types("gyn4y")
  for _ in 1..caller_count {
    _ = player.cues(player.answer())
    _ = player.types("yn")
  }

  screen = player.types("")
  expect screen.contains("Listener tally: 7,700") and screen.contains("This was seed 1.")
  expect screen.count("delighted") == 7 and screen.count("let go") == 1
  expect player.types("ngy1") == screen
  _ = player.types("q")
  expect player.session.has_quit()
}

test "the tally tells a caller who hung up from those who were let go, and has no help" {
  var player = Player(1)
  screen = player.types("py" + down + "py" + down + "pyn" + "gyn".repeat(7))
  expect unwrapped(screen).contains("╮ Walter Canary Blues ♡♡♡♡♡ hung up -100 Hamish ")
  expect screen.count("hung up") == 1 and screen.count("let go") == 7
  expect screen.contains(" 200 listeners") and screen.contains("Listener tally: 200 ")
  expect bottom_line(screen) == "q sign off"
  expect player.types("?") == screen
}

test "the verdict goes by the tally" {
  (delighted, tally, verdict) = each(
    (1, "1,300", "It's just you and the cleaner, and she has her own radio."),
    (2, "2,400", "A loyal few stayed up. You can keep the slot, for now."),
    (4, "4,600", "A good night's radio. Somebody has sent in a cake."),
    (6, "6,800", "The switchboard is still lit up. The manager has learned your name."),
    (7, "7,900", "The switchboard is still lit up. The manager has learned your name."),
  )

  var player = Player(1)
  for turn in 0..caller_count {
    _ = if turn < delighted { player.plays_answer() } else { player.types("gy") }
    _ = player.types("n")
  }

  screen = player.types("")
  expect screen.contains("Listener tally: {tally}") and screen.contains(verdict)
}

test "the closing tally shows which calls won the bonus" {
  var player = Player(1)
  calls: List<(Size, Str, Str, Str, Str)> = [
    (1, "Canary Blues", "The Paper Badgers", "", "2,200"),
    (2, "The Electric Strangers", "", "4y", "3,200"),
    (4, "Vera Emmet", "", "", "4,200"),
    (1, "One More Ghost", "The Marble Arrows", "gy", "4,100"),
    (0, "", "", "", "5,100"),
    (4, "Yvonne Tandy", "", "", "6,300"),
    (3, "Simply Sleepy Orchids", "", "", "7,500"),
    (1, "Hey, Tightrope!", "Ray Lacey", "", "8,700"),
  ]
  for (tabs, name, act, keys, listeners) in calls {
    if name != "" {
      expect player.names(tabs, name, act).contains("Your mix-up: {name}")
    }

    _ = player.types(keys)
    if keys != "gy" { _ = player.plays_answer() }
    expect player.types("n").contains(" {listeners} listeners")
  }

  screen = player.types("")
  expect screen.lines()
      .filter(line => line.contains("★ bonus"))
      .map(line => "{line.words().get(1) else ""}")
    == ["Walter", "Hamish", "Priya", "Bev", "Sid"]
  expect screen.contains("A perfect show ends with 10,600.") and not screen.contains("…")
  expect screen.contains("Listener tally: 8,700")
    and screen.contains("The breakfast show is yours.")
}
