// What holds whatever is pressed, and the keys that do the same on every screen.
import random
import ./app { App }
import ./player { Player, any_keys, ctrl_h, pasted, routes }

test "whatever is pressed, the requests stay the same and only y costs anything" (
  seed: u64,
  choices: List<u8>,
  columns: u8,
  rows: u8,
) {
  set_time_limit(240s)
  var player = Player(seed)
  player.session.resize((columns, rows / 4))
  for choice in choices {
    key = any_keys[choice % any_keys.size]
    before = player.app.show.calls
    _ = player.types(key)
    expect key == "y" or player.app.show.calls == before
  }

  fresh = App(seed)
  expect player.app.show.calls.map(call => call.request)
    == fresh.show.calls.map(call => call.request)
  expect player.app.show.library == fresh.show.library and player.app.callers == fresh.callers
}

test "long sessions of random keys reach the tally" {
  set_time_limit(120s)
  for seed in 0..3 {
    var player = Player(u64(seed)), rng = random.new(seed), presses = 0
    while player.app.mode != :tally and presses < 20_000 {
      _ = player.types(any_keys[rng.below(any_keys.size)])
      presses += 1
    }

    expect player.app.mode == :tally and player.app.show.calls.all(call => call.status != :waiting)
  }
}

test "q asks before it quits, in the library or in the help" {
  var player = Player(1)
  _ = player.types(each("", "?"))
  expect player.types("q").contains("Leave the show?")
  _ = player.types("n")
  expect not player.session.has_quit()
  _ = player.types("qy")
  expect player.session.has_quit()
}

test "Ctrl-H goes back, and cancels an offer" {
  var player = Player(1)
  expect player.types("\r").contains("Recording: Alibi Serenade")
  expect player.types(ctrl_h).contains("Recordings (630)")
  expect player.types("g" + ctrl_h + "y").contains("Walter, a beekeeper  ♥♥♥♥♥")
  expect player.app.show.call().status == :waiting
}

test "Ctrl-H does just what Backspace does, on every screen" {
  route = each(routes)
  var one = Player(1), other = Player(1)
  expect one.types(route) == other.types(route)

  // That's enough presses to empty any route's search or history, and then one more.
  for _ in 0..5 {
    expect one.types(ctrl_h) == other.types("\x7f")
    expect one.app == other.app
  }
}

test "outside a search, a paste only cancels an offer" {
  var player = Player(1)
  _ = player.types(each(routes))
  if player.app.mode == :searching { _ = player.types("\r") }

  var expected = copy player.app
  if expected.mode is :offering(_) { _ = expected.press(:char('n')) }
  for text in ["y", "qy"][..] + any_keys {
    _ = player.types(pasted(text))
    expect player.app == expected
  }
}

test "on every screen, an unknown key does no more than cancel an offer" {
  var player = Player(1)
  _ = player.types(each(routes))
  var expected = copy player.app
  if expected.mode is :offering(_) { _ = expected.press(:char('n')) }
  _ = player.types("\x1b[E\x1bOE")
  expect player.app == expected
}
