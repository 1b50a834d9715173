// Naming the mix-up with m, and its bonus. mixups.tests has the cases of which entries are right.
import ./player { Player, down, end }

test "a right mix-up wins 200 more, even if it's a wrong record and the right one is crossed off" {
  var player = Player(1)
  expect player.types("spy").contains("♥♥♥♡♡")
  named = "Canary Blues by The Paper Badgers (recording)"
  expect player.types("m").contains("Your mix-up: {named}")
  expect player.types(down + "xp").contains("You crossed it off.")
  screen = player.types("y")
  expect screen.contains("+800 listeners") and screen.contains("1,800 listeners")
  expect screen.contains("Mix-up named: +200 for {named}")
  expect not player.types("n").contains("ix-up") and player.app.named is none
}

test "m again withdraws the mix-up, and once the call is over m and x do nothing" {
  var player = Player(1)
  before = player.types("s")
  expect player.types("mm") == before
  screen = player.types(down + "py")
  expect screen.contains("2,000 listeners") and not screen.contains("ix-up")

  on_cover = player.types(down.repeat(3))
  expect player.selection().contains("The Paper Badgers")
  ended = player.app
  for key in ["m", "x"] { expect player.types(key) == on_cover and player.app == ended }
}

test "m on another entry replaces the mix-up, which stays in view wherever the player goes" {
  var player = Player(1)
  expect player.types("sm\rm").contains("Your mix-up: The Paper Badgers (artist)")
  _ = player.types(down + "m")
  for keys in ["", "\t", "f", "\r", "1", "/a", "\r4", "y", "cpy", "?\r"] {
    expect player.types(keys).contains("Your mix-up: Desmond Osei (musician)")
  }
}

test "with no entry selected, m says so and leaves the mix-up as it was" {
  var player = Player(1)
  _ = player.types(each("", "m"))
  before = player.app.named
  expect player.types(each("f", "f\r", "\r/zz\r") + "m").contains("Select an entry first.")
  expect player.app.named == before
}

test "an entry that only has a ✓ isn't the mix-up, and that costs nothing" {
  var player = Player(1)
  expect player.types("s\r" + down + down + "m").contains("Your mix-up: Private Mercies (album)")
  expect player.selection().contains("·✓✓")
  screen = player.types(down + "py")
  expect screen.contains("Not the mix-up") and screen.contains("2,000 listeners")
  expect player.types("m") == screen
}

test "any version that has the wrong detail is right, whichever the caller had in mind" {
  var player = Player(6)
  expect player.types("").contains("Tomasz")
  _ = player.names(1, "Nobody's Jackpot", each("The Copper Umbrellas", "The Plastic Postmen"))
  screen = player.plays_answer()
  expect screen.contains("It was Nobody's Jackpot by Maxine Barrow")
  expect screen.contains("Mix-up named: +200") and screen.contains("2,200 listeners")
}

test "the track beside the answer on a reissue isn't the mix-up" {
  var player = Player(69)
  _ = player.types("gyn5y\t\t/Best of Kit Novak\r\r/Blue Payphone\r")
  expect player.types("m").contains("Your mix-up: Blue Payphone by Kit Novak")
  screen = player.plays_answer()
  expect screen.contains("It was Lighthouse Serenade")
  expect screen.contains("Not the mix-up") and screen.contains("1,700 listeners")
}

test "a lost caller gives no bonus, and no verdict on the mix-up" {
  var player = Player(1)
  screen = player.types("sm" + each("gy", "py" + end + "py4y"))
  expect screen.contains("-100 listeners") and screen.contains(" 900 listeners")
  expect not screen.contains("ix-up")
}
