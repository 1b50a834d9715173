// Crossing a recording off with x, or by playing it and finding that it's wrong.
import ./player { Player, down, end, left, listed, routes }

test "a suspect that's crossed off keeps its place, and is counted while it's listed" {
  var player = Player(1)
  before = listed(player.types("s"))
  screen = player.types(end + "x")
  expect screen.contains("Suspects (10)   1 crossed off") and screen.contains("♥♥♥♥♥")
  expect listed(screen) == before[..9] + ["⊘ {before[9]}"] and before[9].starts_with("Sweet Miner")

  shorter = player.types("5y")
  expect shorter.contains("Suspects (5)   1 crossed off")
  expect listed(shorter)[2..].map(row => "{row.cut_last(' ').0}")
    == ["One More Canary", "Sunday Miner", "⊘ Sweet Miner"]
  expect player.selection().contains("⊘ Sweet Miner")
  expect player.types("\r4y" + left).contains("Suspects (1)   0 crossed off")
}

test "x again restores a recording" {
  var player = Player(1)
  before = player.types("s")
  expect player.types("x") != before and player.types("x") == before
}

test "x takes the recording that p would, on every screen" {
  var player = Player(1)
  _ = player.types(each(routes))
  if player.app.mode != :browsing or player.app.show.call().status != :waiting { return }

  var other = Player.of(player.app)
  screen = player.types("x")
  _ = other.types("p")
  if other.app.mode is :offering(:move(:play(id))) {
    expect player.app.crossed_by_hand == [id] and player.app.mode == :browsing
  } else {
    expect player.app == other.app and screen.contains(other.app.notice)
  }
}

test "with no recording in hand, x says so" {
  var player = Player(1)
  expect player.types(each("\t", "f", "s/zz\r") + "x").contains("Select a recording first.")
}

test "a recording that's crossed off is marked wherever it's listed, and on its own page" {
  var player = Player(1)
  expect player.types("s\rx").contains("Recording: Canary Blues (crossed off)")
  on_page = "s\r"
  route = each("s", "123", on_page + down + "\r", on_page + "/Private\r\r", "s" + down + "\r")
  screen = player.types(route + "/Canary\r")
  expect screen.count("⊘") == 1
  expect screen.lines().any(line => line.contains("⊘ Canary Blues") and line.contains("1970"))
}

test "a wrong record is crossed off for good, and counts once" {
  var player = Player(1)
  screen = player.types("s" + each("", "x") + "py")
  expect screen.contains("♥♥♥♡♡") and screen.contains("Suspects (10)   1 crossed off")
  again = player.types("x")
  expect again.contains("You've already played that one.") and again.contains("⊘ Canary Blues")
  expect again.contains("1 crossed off")
}

test "a record that's crossed off can still be played, and the offer says that it was" {
  var player = Player(1)
  expect not player.types("s" + down + "p").contains("You crossed")
  offer = player.types("nxp")
  expect offer.contains("Play Canary Blues by The Wooden Postmen? If wrong, 2 ♥.")
  expect offer.contains("You crossed it off. y/n")
  expect player.types("y").contains("2,000 listeners")
}

test "once a call is over x does nothing, and the next starts with nothing crossed off" {
  var player = Player(1)
  ended = player.types("xgy" + each("", "f"))
  before = player.app
  expect player.types("x") == ended and player.app == before
  expect not player.types("n").contains("⊘") and player.app.crossed_by_hand.is_empty()
}
