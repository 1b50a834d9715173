// Offers, from the key that makes one to the key that answers it.
import random
import extra/tui { Key, Mods }
import ./entries { Entry }
import ./library { RecordingId }
import ./player {
  Player, any_keys, down, home, last_warning, left, pasted, record_warning, too_small, unwrapped,
}
import ./shows { Move, Show, caller_count }

// What accepts an offer, and what cancels it.

test "each offer says what it is, and any key but y cancels it and does nothing else" {
  var player = Player(1)
  before = player.types("123")
  for (offer, words) in [
    ("4", "Ask “Anything stand out?” for 1 ♥? y/n"),
    ("p", "Play Canary Blues by The Paper Badgers? If wrong, 2 ♥. y/n"),
    ("g", "Give up on Walter, and lose 100 listeners? y/n"),
    ("q", "Leave the show? y/n"),
  ] {
    for key in any_keys.filter(key => key != "y") + ["Y", "q"] {
      expect player.types(offer).contains(words)
      expect player.types(key) == before
    }
  }
}

test "y with Ctrl or Alt, or pasted, cancels an offer and doesn't accept it" {
  var player = Player(1)
  before = player.types("")
  _ = player.types("g")
  expect player.types(each("\x19", "\x1by", pasted("y"))) == before
}

test "pasted letters neither make an offer nor accept one" {
  var player = Player(1)
  before = player.types("")
  expect player.types(pasted("gy")) == before
  expect player.types("4").contains(" y/n")
  expect player.types(pasted("y")) == before
  expect before.contains("4 ask ") and before.contains("♥♥♥♥♥")
}

test "a key with any modifier cancels an offer and does nothing else" {
  var player = Player(1)
  before = player.types(down)
  keys: List<Key> = [:char('n'), :char('p'), :tab, :enter, :up, :down, :page_down, :end]
  for mods in Mods.all.filter(mods => mods != :plain) {
    for key in keys {
      expect player.types("p").contains(" y/n")
      player.session.send_event(:key(key, mods))
      expect player.types("") == before
    }
  }
}

test "Shift-Tab and Shift-Down cancel an offer, as any other key does" {
  var player = Player(1)
  _ = player.types("g" + each("\x1b[Z", "\x1b[1;2B"))
  expect player.types("y").contains("1,000 listeners")
}

test "whatever a key sends, it cancels any offer unless it's y" (start: u8, bytes: List<u8>) {
  set_time_limit(120s)
  starts: List<Text> = ["", "\x1b", "\x1b[", "\x1bO", "\x1b[1;5"]
  var parser = tui.InputParser.new(1024)
  parser.push(concat([starts[start % starts.size], bytes.first_items(4)]))
  parser.flush()

  var player = Player(1)
  before = player.app
  while parser.next() is some(event) {
    // The mouse and the terminal's reports aren't keys, and Ctrl-C ends the session.
    if event is :mouse(_) | :focus_gained | :focus_lost | :answer(..) { continue }
    if event is :key(:char('y'), :plain) | :key(:char('c'), :ctrl) { continue }
    for offer in ["4", "p", "g", "q"] {
      expect player.types(offer).contains(" y/n")
      player.session.send_event(event)
      expect not player.types("").contains(" y/n") and player.app == before
    }
  }
}

test "once the mouse has selected another record, y doesn't play the one before" {
  var player = Player(1)
  expect player.types("p").contains("Play Alibi Serenade by ")
  (click, wheel) = ("\x1b[<0;20;18M\x1b[<0;20;18m", "\x1b[<65;20;18M")
  _ = player.types(each(click, wheel))
  expect player.app.browser.here.selected > 0
  expect player.types("y").contains("♥♥♥♥♥")
}

test "an offer outlasts a change of focus, and a mouse that selects nothing" {
  var player = Player(1)
  offer = player.types("g")
  expect player.types(each("\x1b[O\x1b[I", "\x1b[<35;20;18M", "\x1b[<0;20;1M\x1b[<0;20;1m"))
    == offer
}

// Which record p offers.

test "p doesn't take a recording from the page before" {
  var player = Player(1)
  expect player.types("123\r\r").contains("Artist: The Paper Badgers")
  expect player.selection().contains("Yvonne Tandy")
  expect player.types("p").contains("Select a recording first.")
  expect player.types("y").contains("♥♥♥♥♥")
  expect player.types(left + "p").contains("Play Canary Blues by The Paper Badgers?")
}

test "p takes nothing while a filter is being chosen" {
  var player = Player(1)
  expect player.types("123\rfp").contains("Select a recording first.")
}

// The recording whose row is highlighted, going by the screen and not by the browser.
fn Player.highlighted_recording(edit self) -> RecordingId? {
  row = @selection()
  library = @app.show.library.value
  found = library
    .recordings_where(recording => row.contains(" {recording.title.first_bytes(20)}"))
    .filter(id => row.contains(Entry.recording(id).summary(library)))
  expect found.size <= 1
  found.first()
}

test "on every kind of page, p offers the highlighted recording, else the open one, else none" {
  set_time_limit(120s)

  // A shelf has no history. Each other page is reached by way of a recording's.
  (route, heading) = each(
    ("", "Recordings ("),
    ("\r\t", "Artists ("),
    ("\r\t\t", "Albums ("),
    ("\r\t\t\t", "Singers ("),
    ("\rs", "Suspects ("),
    ("123\r", "Recording: "),
    ("123\r/Canary\r\r", "Recording: "),
    ("123\r\r", "Artist: "),
    ("123\r/Desmond\r\r", "Musician: "),
    ("123\r/Private\r\r", "Album: "),
    ("123\rf", "Filter ─"),
    ("123\rf\r", "Filter by "),
  )

  var player = Player(1, (200, 24))  // It's wide enough to show all of a row's notes.
  expect player.types(route).contains(heading)

  // A search moves the rows, or leaves none.
  _ = player.types(each("", "/an\r", "/xyz\r"))
  page = player.app.browser.here.page
  open: RecordingId? = if page is :entry(:recording(id)) { id } else { none }
  for _ in 0..12 {
    expected = player.highlighted_recording() else open
    screen = player.types("p")
    if expected is some(id) {
      library = player.app.show.library.value
      recording = library.recordings[id]
      expect screen.contains("Play {recording.title} by {library.artists[recording.artist].name}?")
      expect player.app.mode == :offering(:move(:play(id)))
    } else {
      expect screen.contains("Select a recording first.") and player.app.mode == :browsing
    }

    _ = player.types("n" + down)
  }
}

// When an offer warns of a hang-up.

test "the offer of a question warns if it would use up the last of the goodwill" {
  var player = Player(1)
  expect not player.types("py4").contains("hang up")
  expect player.types("n" + down + "py4").contains("That's the last: they'll hang up.")
  expect player.types("y").contains("Click.")
}

test "with two hearts or one, a sharp question warns, and then the caller hangs up" {
  var player = Player(1)
  (keys, hearts) = each(("4y", "♥♥♡♡♡"), ("s/Derby Lullaby\rpy", "♥♡♡♡♡"))
  expect player.types("spy" + keys).contains(hearts)
  expect player.types("6").contains("Ask “Who was it by?” for 2 ♥? {last_warning} y/n")
  screen = player.types("y")
  expect screen.contains("Click.") and screen.contains("♡♡♡♡♡")
  expect screen.contains(" 900 listeners")
}

test "with two hearts left, the offer of a wrong record warns, and then the caller hangs up" {
  var player = Player(1)
  offer = unwrapped(player.types("spy4y\tp"))
  expect offer.contains("♥♥♡♡♡")
  expect offer.ends_with("Play Alibi Serenade by The Crooked Lanterns? {record_warning} y/n")
  screen = player.types("y")
  expect screen.contains("Click.") and screen.contains(" 900 listeners")
}

test "the offer of the right record warns too, with two hearts but not with three" {
  var player = Player(1)
  play = "Play Canary Blues by The Wooden Postmen?"
  early = player.types("spy" + down + "p")
  expect early.contains("♥♥♥♡♡") and unwrapped(early).ends_with("{play} If wrong, 2 ♥. y/n")
  late = player.types("n4y" + home + "p")
  expect late.contains("♥♥♡♡♡") and unwrapped(late).ends_with("{play} {record_warning} y/n")
  expect player.types("y").contains("1,400 listeners")
}

const fullest_offer =
  "Play Canary Blues by The Wooden Postmen? {record_warning} You crossed it off. y/n"

test "with one heart left, the reminder follows the warning" {
  var player = Player(1)
  offer = unwrapped(player.types("spy4y5yxp"))
  expect offer.contains("♥♡♡♡♡") and offer.ends_with(fullest_offer)
  expect player.types("y").contains("1,200 listeners")
}

fn hangs_up_after(take show: Show, move: Move) -> Bool {
  show.make(move)
  show.call().status == :hung_up
}

test "an offer warns just if it could end in a hang-up, and the right record's reads the same" (
  seed: u64,
) {
  set_time_limit(120s)
  var player = Player(seed), rng = random.new(seed)
  for _ in 0..caller_count {
    wrong_records =
      player.app.show.library.recordings_where(_ => true).filter(id => id != player.answer())
    for wrong in rng.sample(wrong_records, 6) {
      if player.app.show.call().status != :waiting { break }
      is_at_stake = hangs_up_after(player.app.show, :play(wrong))
      ending = if is_at_stake { record_warning } else { "If wrong, 2 ♥." }
      expect unwrapped(player.cues(player.answer())).ends_with("? {ending} y/n")
      _ = player.types("n")
      expect unwrapped(player.cues(wrong)).ends_with("? {ending} y/n")

      // Either play that record, or turn to a question.
      slot = 3 + rng.below(3)
      if rng.below(3) > 0 and player.app.show.call().can_ask(slot) {
        expect player.types("n{slot + 1}").contains("they'll hang up.")
          == hangs_up_after(player.app.show, :ask(slot))
      }

      _ = player.types("y")
    }

    _ = player.types("n")
  }
}

// How much of an offer shows in a small terminal.

test "in a small terminal, the offer to give up shows whole, and n takes it away" {
  var player = Player(1)
  _ = player.resizes(each((80, 7), (40, 15), (40, 8), (30, 5)))
  before = player.types("")
  offer = player.types("g")
  expect offer.starts_with(" {too_small}")
  expect unwrapped(offer).ends_with("Give up on Walter, and lose 100 listeners? y/n")
  expect player.types("n") == before and player.app.show.call().status == :waiting
}

test "in a small terminal, a record's offer shows with its warning and its reminder" {
  var player = Player(1)
  _ = player.resizes(each((40, 8), (30, 5)))
  expect unwrapped(player.types("spy4y5yxp")).ends_with(fullest_offer)
  _ = player.types("y")
  expect player.resizes((80, 24)).contains("1,200 listeners")
}

// Expects the offer that stands to show as it does with room to spare: whole from 40 by 8 up, and
// otherwise at least its start and y/n.
fn Player.expect_offer_shows(edit self, sizes: [(Int, Int)]) {
  roomy = @resizes((200, 40))
  offer = unwrapped(roomy.split_text("╯").last() else panic("there's always a last part"))
  expect @app.mode is :offering(_) and offer.ends_with(" y/n")
  for (columns, rows) in sizes {
    screen = unwrapped(@resizes((columns, rows)))
    expect screen.starts_with(if columns < 80 or rows < 24 { too_small } else { "● ON AIR" })
    expect screen.contains(offer.first_bytes(25)) and screen.ends_with(" y/n")
    expect columns < 40 or rows < 8 or screen.ends_with(offer)
  }

  _ = @resizes((80, 24))
}

test "every kind of offer is on the screen from 30 by 5 up, and whole from 40 by 8 up" (
  seed: u64,
  route: u8,
  columns: u8,
  rows: u8,
) {
  set_time_limit(120s)
  sizes: List<(Int, Int)> = [(30, 5), (40, 8), (80, 24), (30 + columns % 70, 5 + rows % 25)]
  var player = Player(seed)
  longest = player.longest()
  wrong_records = player.app.show.library
    .recordings_where(_ => true)
    .filter(id => id != player.answer() and id != longest)

  // Each wrong record takes two hearts, so the last offers have their warnings.
  for wrong in wrong_records[..3] {
    _ = player.cues(longest)
    player.expect_offer_shows(sizes)
    _ = player.types("nmxp")
    player.expect_offer_shows(sizes)

    pages: List<Text> = ["", "\r", "123s", "\t", "f", "/xyz\r"]
    _ = player.types("nx" + pages[route % pages.size])
    for keys in ["4", "5", "6", "g", "q", "?q"] {
      _ = player.types(keys)
      player.expect_offer_shows(sizes)
      _ = player.types("n")
    }

    _ = player.types("s")
    _ = player.cues(wrong)
    _ = player.types("y")
  }

  expect player.app.show.call().status == :hung_up
}

test "no width splits y/n or hides it" {
  set_time_limit(120s)
  var player = Player(1)
  _ = player.types("spy4y")
  _ = player.cues(player.longest())
  _ = player.types(each("", "nxp", "n6", "ng"))
  for columns in 30..=100 { player.expect_offer_shows([(columns, 5), (columns, 8)]) }
}

test "an offer that's cut short says so, and leaves room for y/n" {
  offer =
    "Play Goodbye, Switchboard by The Accidental Satellites? {record_warning}\nYou crossed it off."
  expect offer_lines(offer, 28, 4) == [
    "Play Goodbye, Switchboard by",
    "The Accidental Satellites?",
    "If wrong, 2 ♥, and they'll",
    "hang up. You crossed it…",
  ]
}
