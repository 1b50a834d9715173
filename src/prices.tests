// What questions and wrong records cost, as the screen shows it. calls.tests tries the same rules
// on a Call alone.
import random
import ./dialogue { question }
import ./library { RecordingId }
import ./player { Player, last_warning }
import ./shows { caller_count }

test "a question is asked only after y, and costs its price once" {
  var player = Player(1)
  expect player.types("6").contains("Ask “Who was it by?” for 2 ♥? y/n")
  expect player.types(each("n", "\r")).contains("♥♥♥♥♥")
  screen = player.types("6y")
  expect screen.contains("♥♥♥♡♡") and screen.contains("6 [ ] by The Wooden Postmen  ")
  again = player.types("6")
  expect again.contains("♥♥♥♡♡") and again.contains("6 [x] by The Wooden Postmen  ")
  expect player.types("y").contains("♥♥♥♡♡")
}

test "the notes give the price of each question that's yet to be asked" {
  var player = Player(1)
  screen = player.types("")
  for note in [
    "4 ask Anything stand out? (1 ♥)",
    "5 ask A man or a woman? (1 ♥)",
    "6 ask Who was it by? (2 ♥)",
  ] {
    expect screen.contains(note)
  }

  expect screen.count(" ♥)") == 3
  expect player.types("6y").count(" ♥)") == 2
  expect player.types("gy").count(" ♥)") == 0
}

test "a wrong record costs two hearts, once" {
  var player = Player(1)
  expect player.types("123p").contains("Play Canary Blues by The Paper Badgers?")
  screen = player.types("y")
  expect screen.contains("♥♥♥♡♡") and screen.contains("That's not the one")
  expect player.types("p").contains("You've already played that one.")
  expect player.types("y").contains("♥♥♥♡♡")
  expect player.types("\tp").contains("Select a recording first.")
}

test "a sharp question after a wrong record leaves one heart to win with" {
  var player = Player(1)
  expect player.types("spy").contains("♥♥♥♡♡")
  expect player.types("6").contains("for 2 ♥? y/n")
  expect player.types("y").contains("♥♡♡♡♡")
  _ = player.names(1, "Canary Blues", "The Paper Badgers")
  screen = player.plays_answer()
  expect screen.contains("+400 listeners") and screen.contains("1,400 listeners")
}

test "one sharp question can leave a single suspect" {
  var player = Player(1)
  _ = player.plays_answer()
  next = player.types("n")
  expect next.contains("Hamish, a shepherd  ♥♥♥♥♥")
  expect next.contains("6 ask What year was it? (2 ♥)")
  screen = player.types("6ys")
  expect screen.contains("♥♥♥♡♡") and screen.contains("Suspects (1)")
  expect player.types("p").contains("Play Hotline Serenade by Connie Navarro?")
  expect player.types("y").contains("2,600 listeners")
}

test "asking every question of seed 1 ends the show with 2,800" {
  var player = Player(1)
  for _ in 0..caller_count {
    opening = player.types("")
    is_noreen = opening.contains("Noreen, ")
    expect opening.count("(2 ♥)") == (if is_noreen { 0 } else { 1 })
    expect opening.count("(1 ♥)") == (if is_noreen { 3 } else { 2 })
    expect opening.contains("Bev, ") == opening.contains("5 ask Who was singing? (2 ♥)")
    expect player.types("4y5y6ys").contains("Suspects (1)")
    expect player.types("py").contains(if is_noreen { "+400 listeners" } else { "+200 listeners" })
    _ = player.types("n")
  }

  screen = player.types("")
  expect screen.contains("Listener tally: 2,800")
  expect screen.contains("A perfect show ends with 10,600.")
}

test "a caller with two sharp questions can be heard out, and the cut price is the one shown" {
  var player = Player(4)
  opening = player.types("")
  expect opening.contains("5 ask Who was singing? (2 ♥)")
  expect opening.contains("6 ask Who was it by? (2 ♥)")
  (keys, number, words, price) =
    each(("4y5y", "6", "Who was it by?", 1), ("5y6y", "4", "What color sleeve?", 0))
  expect player.types(keys).contains("{number} ask {words} ({price} ♥)")
  expect player.types(number).contains("Ask “{words}” for {price} ♥? y/n")
  expect player.types("y").contains("♥♡♡♡♡")
  expect player.types("spy").contains("+200 listeners")
}

test "in any order, with a wrong record or none, a question costs what the screen says" (
  seed: u64,
) {
  set_time_limit(120s)
  var player = Player(seed), rng = random.new(seed)
  for _ in 0..caller_count {
    var slots: List<Int> = [3, 4, 5], hearts = 5, has_slipped = false
    rng.shuffle(edit slots)
    slips_at = rng.below(6)
    for turn, slot in slots {
      if turn == slips_at {
        _ = player.cues(RecordingId(if Int(player.answer()) == 0 { 1 } else { 0 }))
        _ = player.types("y")
        hearts = max(hearts - 2, 0)
        has_slipped = true
      }

      if hearts == 0 { break }
      words = question(player.app.show.call().request.details[slot].topic())
      is_sharp = words is "What year was it?" | "Who was it by?" | "Who was singing?"
      var price = if is_sharp { 2 } else { 1 }
      if price >= hearts and not has_slipped { price = hearts - 1 }

      offer = player.types("{slot + 1}")
      warning = if price >= hearts { " {last_warning}" } else { "" }
      expect offer.contains("{slot + 1} ask {words} ({price} ♥)")
      expect offer.contains("Ask “{words}” for {price} ♥?{warning} y/n")
      hearts = max(hearts - price, 0)
      expect player.types("y").contains("  " + "♥".repeat(hearts) + "♡".repeat(5 - hearts))
    }

    expect player.app.show.call().status == if hearts == 0 { :hung_up } else { :waiting }
    _ = player.types(if hearts == 0 { "n" } else { "gyn" })
  }
}
