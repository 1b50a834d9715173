import random
import extra/tui { Key, Mods }
import ./details { Topic, fact }
import ./entries { Entry }
import ./library { RecordingId }
import ./player {
  Player, any_keys, bottom_line, down, end, home, last_warning, left, page_down, pasted,
  record_warning, routes, unwrapped,
}
import ./shows { Move, Show }

test "each offer says what it is, and any key but y cancels it and does nothing else" {
  var player = Player(1)
  before = player.types("123")
  for (offer, words) in [
    ("4", "Ask “Anything stand out?” for 1 ♥? y/n"),
    ("p", "Play Canary Blues by The Paper Badgers? If wrong, 2 ♥. y/n"),
    ("g", "Give up on Walter, and lose 100 listeners? y/n"),
    ("q", "Leave the show? y/n"),
  ] {
    for key in any_keys.filter(key => key != "y") + ["Y", "q"] {
      expect player.types(offer).contains(words)
      expect player.types(key) == before
    }
  }
}

test "y with Ctrl or Alt, or pasted, record_warning, cancels an offer and doesn't accept it" {
  var player = Player(1)
  before = player.types("")
  _ = player.types("g")
  expect player.types(each("\x19", "\x1by", pasted("y"))) == before
}

test "a key with any modifier cancels an offer and does nothing else" {
  var player = Player(1)
  before = player.types(down)
  keys: List<Key> = [:char('n'), :char('p'), :tab, :enter, :up, :down, :page_down, :end]
  for mods in Mods.all.filter(mods => mods != :plain) {
    for key in keys {
      expect player.types("p").contains(" y/n")
      player.session.send_event(:key(key, mods))
      expect player.types("") == before
    }
  }
}

test "Shift-Tab and Shift-Down cancel an offer, as any other key does" {
  var player = Player(1)
  _ = player.types("g" + each("\x1b[Z", "\x1b[1;2B"))
  expect player.types("y").contains("1,000 listeners")
}

test "once the mouse has selected another record, y doesn't play the one before" {
  var player = Player(1)
  expect player.types("p").contains("Play Alibi Serenade by ")
  (click, wheel) = ("\x1b[<0;20;18M\x1b[<0;20;18m", "\x1b[<65;20;18M")
  _ = player.types(each(click, wheel))
  expect player.app.browser.here.selected > 0
  expect player.types("y").contains("♥♥♥♥♥")
}

test "the offer of a question warns if it would use up the last of the goodwill" {
  var player = Player(1)
  expect not player.types("py4").contains("hang up")
  expect player.types("n" + down + "py4").contains("That's the last: they'll hang up.")
  expect player.types("y").contains("Click.")
}

test "a record's line is sung above the caller's reply, until a question takes its place" {
  var player = Player(1)
  sung = "♪ Save me some daylight, I'm up at six ♪"
  expect unwrapped(player.types("spy")).contains("{sung} “No, no. That's not the one")
  screen = unwrapped(player.types("4y"))
  expect not screen.contains(sung)
  expect screen.contains("You: Anything stand out? “The strings come in at the end.”")
}

test "the bottom line has the keys for browsing, for a search and for a call that's over" {
  var player = Player(1)
  expect bottom_line(player.types(""))
    == "1-6 detail  Enter open  Esc back  p play  f filter  ? all keys  q quit"

  searching = player.types("/blue")
  expect searching.contains("Recordings (64)")
  expect bottom_line(searching) == "Enter keep the search  Esc drop it"
  dropped = player.types("\x1b")
  expect dropped.contains("Recordings (630)") and not dropped.contains("Name has:")

  ended = player.types("gy")
  expect ended.contains("“Oh. Well, thanks for trying.”")
  expect bottom_line(ended) == "n next  Enter open  Esc back  q quit"
}

test "all that a caller says, and every note, fits on an 80 by 24 screen" (seed: u64) {
  var player = Player(seed)
  for _ in 0..caller_count {
    for keys in ["", "4y", "5y", "6y", "gy"] {
      (call, _) = player.types(keys).cut_text("╰")
      expect not call.contains("…") and call.contains("│ 3 ")
    }

    _ = player.types("n")
  }
}

const too_small = "Too small: needs 80 by 24"

test "the help and the first call say when the terminal is too small" {
  size = each((120, 12), (79, 24), (80, 23), (30, 5), (80, 24))
  var player = Player.of(App(1), size)
  for keys in ["", "\r"] {
    expect player.types(keys).contains(too_small) == (size != (80, 24))
  }
}

test "the warning comes and goes with a resize, and the call is as it was" {
  var player = Player(1)
  expect not player.types("1").contains(too_small)
  expect player.resizes((60, 15)).contains(too_small)
  screen = player.resizes((80, 24))
  expect not screen.contains(too_small)
  expect screen.contains("Filters: about a coal mine") and screen.contains("♥♥♥♥♥")
}

test "every screen starts with the whole warning if it's too small, and else with the name" {
  set_time_limit(120s)
  var player = Player(1)
  _ = player.types(each(routes))
  for columns in [30, 45, 79, 80, 200] {
    for rows in [5, 6, 12, 23, 24, 60] {
      screen = player.resizes((columns, rows))
      is_small = columns < 80 or rows < 24
      expect screen.starts_with(" {too_small}") == is_small
      expect screen.starts_with(" ● ON AIR  The Request Line") == not is_small
      expect not (is_small and screen.contains("ON AIR"))
    }
  }
}

test "no resize changes the game, even while an offer stands" (columns: u8, rows: u8) {
  set_time_limit(120s)
  start = Player(1)
  for route in routes {
    var player = Player.of(start.app)
    _ = player.types(route)
    before = player.app
    _ = player.resizes((columns, rows / 4))
    expect player.app == before
  }
}

test "keys do the same in a terminal of any size" (choices: [u8; 20], columns: u8, rows: u8) {
  set_time_limit(120s)
  var usual = Player(1), resized = Player(1)
  _ = resized.resizes((columns, rows / 4))
  keys = any_keys.filter(key => key != page_down)  // How far that goes depends on the height.
  for choice in choices {
    _ = usual.types(keys[choice % keys.size])
    _ = resized.types(keys[choice % keys.size])
    expect resized.app == usual.app
  }
}

test "pasted letters neither make an offer nor accept one" {
  var player = Player(1)
  before = player.types("")
  expect player.types(pasted("gy")) == before
  expect player.types("4").contains(" y/n")
  expect player.types(pasted("y")) == before
  expect before.contains("4 ask ") and before.contains("♥♥♥♥♥")
}

test "p doesn't take a recording from the page before" {
  var player = Player(1)
  expect player.types("123\r\r").contains("Artist: The Paper Badgers")
  expect player.selection().contains("Yvonne Tandy")
  expect player.types("p").contains("Select a recording first.")
  expect player.types("y").contains("♥♥♥♥♥")
  expect player.types(left + "p").contains("Play Canary Blues by The Paper Badgers?")
}

test "p takes nothing while a filter is being chosen" {
  var player = Player(1)
  expect player.types("123\rfp").contains("Select a recording first.")
}

// The recording whose row is highlighted, going by the screen and not by the browser.
fn Player.highlighted_recording(edit self) -> RecordingId? {
  row = @selection()
  library = @app.show.library.value
  found = library
    .recordings_where(recording => row.contains(" {recording.title.first_bytes(20)}"))
    .filter(id => row.contains(Entry.recording(id).summary(library)))
  expect found.size <= 1
  found.first()
}

test "on every kind of page, p offers the highlighted recording, else the open one, else none" {
  set_time_limit(120s)

  // A shelf has no history. Each other page is reached by way of a recording's.
  (route, heading) = each(
    ("", "Recordings ("),
    ("\r\t", "Artists ("),
    ("\r\t\t", "Albums ("),
    ("\r\t\t\t", "Singers ("),
    ("\rs", "Suspects ("),
    ("123\r", "Recording: "),
    ("123\r/Canary\r\r", "Recording: "),
    ("123\r\r", "Artist: "),
    ("123\r/Desmond\r\r", "Musician: "),
    ("123\r/Private\r\r", "Album: "),
    ("123\rf", "Filter ─"),
    ("123\rf\r", "Filter by "),
  )

  var player = Player(1, (200, 24))  // It's wide enough to show all of a row's notes.
  expect player.types(route).contains(heading)

  // A search moves the rows, or leaves none.
  _ = player.types(each("", "/an\r", "/xyz\r"))
  page = player.app.browser.here.page
  open: RecordingId? = if page is :entry(:recording(id)) { id } else { none }
  for _ in 0..12 {
    expected = player.highlighted_recording() else open
    screen = player.types("p")
    if expected is some(id) {
      library = player.app.show.library.value
      recording = library.recordings[id]
      expect screen.contains("Play {recording.title} by {library.artists[recording.artist].name}?")
      expect player.app.mode == :offering(:move(:play(id)))
    } else {
      expect screen.contains("Select a recording first.") and player.app.mode == :browsing
    }

    _ = player.types("n" + down)
  }
}

test "the longest names fit at 80 by 24, with six filters on and the reminder in an offer" (
  seed: u64,
) {
  set_time_limit(120s)
  var player = Player(seed)
  library = player.app.show.library.value
  longest = player.longest()
  title = library.recordings[longest].title
  act = library.artists[library.recordings[longest].artist].name
  for _ in 0..caller_count {
    _ = player.cues(longest)
    expect player.types("nmxp").contains(" You crossed it off. y/n")
    for keys in ["", "n4y5y6y123456s", "/", "\rpy"] {
      screen = player.types(keys)
      (call, _) = screen.cut_text("╰")
      expect not call.contains("…") and call.contains("{title} by {act}")
      expect not player.selection().is_blank()
      expect screen.count("╰") == 2
    }

    expect player.app.show.call().status == :delighted
    _ = player.types("n")
  }
}

test "with two hearts or one, a sharp question warns, and then the caller hangs up" {
  var player = Player(1)
  (keys, hearts) = each(("4y", "♥♥♡♡♡"), ("s/Derby Lullaby\rpy", "♥♡♡♡♡"))
  expect player.types("spy" + keys).contains(hearts)
  expect player.types("6").contains("Ask “Who was it by?” for 2 ♥? {last_warning} y/n")
  screen = player.types("y")
  expect screen.contains("Click.") and screen.contains("♡♡♡♡♡")
  expect screen.contains(" 900 listeners")
}

test "with two hearts left, the offer of a wrong record warns, and then the caller hangs up" {
  var player = Player(1)
  offer = unwrapped(player.types("spy4y\tp"))
  expect offer.contains("♥♥♡♡♡")
  expect offer.ends_with("Play Alibi Serenade by The Crooked Lanterns? {record_warning} y/n")
  screen = player.types("y")
  expect screen.contains("Click.") and screen.contains(" 900 listeners")
}

test "the offer of the right record warns too, with two hearts but not with three" {
  var player = Player(1)
  play = "Play Canary Blues by The Wooden Postmen?"
  early = player.types("spy" + down + "p")
  expect early.contains("♥♥♥♡♡") and unwrapped(early).ends_with("{play} If wrong, 2 ♥. y/n")
  late = player.types("n4y" + home + "p")
  expect late.contains("♥♥♡♡♡") and unwrapped(late).ends_with("{play} {record_warning} y/n")
  expect player.types("y").contains("1,400 listeners")
}

const fullest_offer =
  "Play Canary Blues by The Wooden Postmen? {record_warning} You crossed it off. y/n"

test "with one heart left, the reminder follows the warning" {
  var player = Player(1)
  offer = unwrapped(player.types("spy4y5yxp"))
  expect offer.contains("♥♡♡♡♡") and offer.ends_with(fullest_offer)
  expect player.types("y").contains("1,200 listeners")
}

fn hangs_up_after(take show: Show, move: Move) -> Bool {
  show.make(move)
  show.call().status == :hung_up
}

test "an offer warns just if it could end in a hang-up, and the right record's reads the same" (
  seed: u64,
) {
  set_time_limit(120s)
  var player = Player(seed), rng = random.new(seed)
  for _ in 0..caller_count {
    wrong_records =
      player.app.show.library.recordings_where(_ => true).filter(id => id != player.answer())
    for wrong in rng.sample(wrong_records, 6) {
      if player.app.show.call().status != :waiting { break }
      is_at_stake = hangs_up_after(player.app.show, :play(wrong))
      ending = if is_at_stake { record_warning } else { "If wrong, 2 ♥." }
      expect unwrapped(player.cues(player.answer())).ends_with("? {ending} y/n")
      _ = player.types("n")
      expect unwrapped(player.cues(wrong)).ends_with("? {ending} y/n")

      // Either play that record, or turn to a question.
      slot = 3 + rng.below(3)
      if rng.below(3) > 0 and player.app.show.call().can_ask(slot) {
        expect player.types("n{slot + 1}").contains("they'll hang up.")
          == hangs_up_after(player.app.show, :ask(slot))
      }

      _ = player.types("y")
    }

    _ = player.types("n")
  }
}

test "in a small terminal, the offer to give up shows whole, and n takes it away" {
  var player = Player(1)
  _ = player.resizes(each((80, 7), (40, 15), (40, 8), (30, 5)))
  before = player.types("")
  offer = player.types("g")
  expect offer.starts_with(" {too_small}")
  expect unwrapped(offer).ends_with("Give up on Walter, and lose 100 listeners? y/n")
  expect player.types("n") == before and player.app.show.call().status == :waiting
}

test "in a small terminal, a record's offer shows with its warning and its reminder" {
  var player = Player(1)
  _ = player.resizes(each((40, 8), (30, 5)))
  expect unwrapped(player.types("spy4y5yxp")).ends_with(fullest_offer)
  _ = player.types("y")
  expect player.resizes((80, 24)).contains("1,200 listeners")
}

// Expects the offer that stands to show as it does with room to spare: whole from 40 by 8 up, and
// otherwise at least its start and y/n.
fn Player.expect_offer_shows(edit self, sizes: [(Int, Int)]) {
  roomy = @resizes((200, 40))
  offer = unwrapped(roomy.split_text("╯").last() else panic("there's always a last part"))
  expect @app.mode is :offering(_) and offer.ends_with(" y/n")
  for (columns, rows) in sizes {
    screen = unwrapped(@resizes((columns, rows)))
    expect screen.starts_with(if columns < 80 or rows < 24 { too_small } else { "● ON AIR" })
    expect screen.contains(offer.first_bytes(25)) and screen.ends_with(" y/n")
    expect columns < 40 or rows < 8 or screen.ends_with(offer)
  }

  _ = @resizes((80, 24))
}

test "every kind of offer is on the screen from 30 by 5 up, and whole from 40 by 8 up" (
  seed: u64,
  route: u8,
  columns: u8,
  rows: u8,
) {
  set_time_limit(120s)
  sizes: List<(Int, Int)> = [(30, 5), (40, 8), (80, 24), (30 + columns % 70, 5 + rows % 25)]
  var player = Player(seed)
  longest = player.longest()
  wrong_records = player.app.show.library
    .recordings_where(_ => true)
    .filter(id => id != player.answer() and id != longest)

  // Each wrong record takes two hearts, so the last offers have their warnings.
  for wrong in wrong_records[..3] {
    _ = player.cues(longest)
    player.expect_offer_shows(sizes)
    _ = player.types("nmxp")
    player.expect_offer_shows(sizes)

    pages: List<Text> = ["", "\r", "123s", "\t", "f", "/xyz\r"]
    _ = player.types("nx" + pages[route % pages.size])
    for keys in ["4", "5", "6", "g", "q", "?q"] {
      _ = player.types(keys)
      player.expect_offer_shows(sizes)
      _ = player.types("n")
    }

    _ = player.types("s")
    _ = player.cues(wrong)
    _ = player.types("y")
  }

  expect player.app.show.call().status == :hung_up
}

test "no width splits y/n or hides it" {
  set_time_limit(120s)
  var player = Player(1)
  _ = player.types("spy4y")
  _ = player.cues(player.longest())
  _ = player.types(each("", "nxp", "n6", "ng"))
  for columns in 30..=100 { player.expect_offer_shows([(columns, 5), (columns, 8)]) }
}

test "whatever a key sends, it cancels any offer unless it's y" (start: u8, bytes: List<u8>) {
  set_time_limit(120s)
  starts: List<Text> = ["", "\x1b", "\x1b[", "\x1bO", "\x1b[1;5"]
  var parser = tui.InputParser.new(1024)
  parser.push(concat([starts[start % starts.size], bytes.first_items(4)]))
  parser.flush()

  var player = Player(1)
  before = player.app
  while parser.next() is some(event) {
    // The mouse and the terminal's reports aren't keys, and Ctrl-C ends the session.
    if event is :mouse(_) | :focus_gained | :focus_lost | :answer(..) { continue }
    if event is :key(:char('y'), :plain) | :key(:char('c'), :ctrl) { continue }
    for offer in ["4", "p", "g", "q"] {
      expect player.types(offer).contains(" y/n")
      player.session.send_event(event)
      expect not player.types("").contains(" y/n") and player.app == before
    }
  }
}

test "an offer outlasts a change of focus, and a mouse that selects nothing" {
  var player = Player(1)
  offer = player.types("g")
  expect player.types(each("\x1b[O\x1b[I", "\x1b[<35;20;18M", "\x1b[<0;20;1M\x1b[<0;20;1m"))
    == offer
}

test "the fullest screen fits 80 by 24, with every filter on and the longest offer" (seed: u64) {
  set_time_limit(120s)
  var player = Player(seed)
  library = player.app.show.library.value
  longest = player.longest()
  for wrong in library
      .recordings_where(_ => true)
      .filter(id => id != player.answer() and id != longest)
      .last_items(2) {
    _ = player.cues(wrong)
    _ = player.types("y")
  }

  for topic in Topic.all {
    note = fact(library.recordings[longest], topic).note(library)
    _ = player.types("f/{topic.name}\r\r/{note}\r\r")
  }

  expect player.app.browser.filters.size == Topic.all.size
  for keys in ["/{library.recordings[longest].title}\rmxp", "n\r/ \rp"] {
    screen = player.types(keys)
    expect unwrapped(screen).ends_with("{record_warning} You crossed it off. y/n")
    (call, _) = screen.cut_text("╰")
    expect not call.contains("…") and not screen.contains("…─") and screen.count("╰") == 2
    expect not player.selection().is_blank()
  }
}
