import ./player { record_warning }

test "an offer that's cut short says so, and leaves room for y/n" {
  offer =
    "Play Goodbye, Switchboard by The Accidental Satellites? {record_warning}\nYou crossed it off."
  expect offer_lines(offer, 28, 4) == [
    "Play Goodbye, Switchboard by",
    "The Accidental Satellites?",
    "If wrong, 2 ♥, and they'll",
    "hang up. You crossed it…",
  ]
}
