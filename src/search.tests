// Finding by name, with a search that's typed or pasted.
import random
import ./browser { Browser, Page, Shelf }
import ./discography { invent_library }
import ./names { pick }
import ./player { Player, ctrl_h, down, left, pasted }

test "while a search is typed, letters aren't commands" {
  var player = Player(1)
  screen = player.types("/qfé")
  expect screen.contains("Name has: qfé_") and screen.contains("Nothing fits")
  expect player.types("\x7f\x7f\x7fblues\r").contains(" Blues ")
  expect not player.session.has_quit()
}

test "s, x and m are just letters in a search" {
  var player = Player(1)
  screen = player.types("fm" + left + "/sxm")
  expect screen.contains("Name has: sxm_") and screen.contains("Recordings (0)")
  expect player.app.crossed_by_hand.is_empty() and player.app.named is none
}

test "Ctrl-H takes the last letter off a search" {
  var player = Player(1)
  screen = player.types("/lighx" + ctrl_h)
  expect screen.contains("Name has: ligh_") and screen.contains("Recordings (15)")
}

test "a paste is added to the search without its line break, and typing goes on" {
  var player = Player(1)
  screen = player.types("/Blue" + pasted(" Beacon" + each("\n", "\r", "\r\n")))
  expect screen.contains("Name has: Blue Beacon_") and screen.contains("Recordings (4)")
  expect player.types("s").contains("Name has: Blue Beacons_")
}

// Most of these would be commands outside a search, and [A after an Esc is the Up key.
const printable = "Blue ypgq/?1[Aé♥🎷"

// Every C0 and C1 control, Unicode's own line breaks, and two marks that turn text around.
fn control_chars() -> List<Char> {
  codes = List.filled_by(0xa0, code => u8(code)).filter(code => code is not ' '..='~')
  codes.map(code => Char(code)) + "\u{2028}\u{2029}\u{200f}\u{202e}".char_list()
}

test "a paste in a search does just what typing its printable characters would" (
  choices: List<(Bool, u8)>,
  route: u8,
) {
  set_time_limit(120s)
  var clipboard = "", typed = ""
  for (is_control, choice) in choices {
    chars = if is_control { control_chars() } else { printable.char_list() }
    clipboard.push_char(chars[choice % chars.size])
    if not is_control { typed.push_char(chars[choice % chars.size]) }
  }

  searches: List<Text> = ["/", "/B" + down, "\t/", "123\r/", "f/", "f\r/", "gy/"]
  search = searches[route % searches.size]
  var paster = Player(1), typist = Player(1)
  expect paster.types(search + pasted(clipboard)) == typist.types(search + typed)
  expect paster.app == typist.app and paster.app.mode == :searching
}

test "a paste with nothing printable leaves the search and the selection alone" {
  var player = Player(1)
  _ = player.types("/Blue" + down)
  before = player.app
  _ = player.types(pasted(each("", Text.from_chars(control_chars()))))
  expect player.app == before
}

const no_break_space = "\u{a0}"

test "a search forgives curly apostrophes, no-break spaces and spaces at its ends" {
  var player = Player(1)
  (shelf, search, found) = each(
    ("", "Canary Blues ", "Recordings (5)"),
    ("", " Canary Blues", "Recordings (5)"),
    ("", "Canary{no_break_space}Blues", "Recordings (5)"),
    ("", "Nobody’s", "Recordings (35)"),
    ("", "Nobody‘s", "Recordings (35)"),
    ("", "Canary ", "Recordings (9)"),
    ("", " ", "Recordings (630)"),
    ("", "Canary  Blues", "Recordings (0)"),
    ("s", "Canary Blues ", "Suspects (2)"),
  )
  screen = player.types(shelf + "/" + each(search, pasted(search)))
  expect screen.contains(found) and screen.contains("Name has: {search}_")
}

test "a search keeps the space that it ignores, and Backspace takes off one character" {
  var player = Player(1)
  for (keys, search, count) in [
    ("/Canary ", "Canary ", 9),
    ("B", "Canary B", 5),
    ("\x7f\x7f", "Canary", 9),
    ("’{no_break_space}\x7f", "Canary’", 0),
    ("\x7f", "Canary", 9),
  ] {
    screen = player.types(keys)
    expect screen.contains("Name has: {search}_") and screen.contains("Recordings ({count})")
  }
}

// The ways to write a character of a name that a search has to take as the same.
fn spellings(char: Char) -> List<Text> {
  match char {
    '\'' => ["'", "‘", "’"]
    ' ' => [" ", "\u{a0}"]
    else => ["{char}".lower_ascii(), "{char}".upper_ascii()]
  }
}

// What looks like a space or an apostrophe, but isn't forgiven. Nor is a second space inside a
// name.
const look_alikes = "\t\u{2009}\u{202f}\u{3000}`´ʼ′"

test "on every page, any spelling of part of a name finds just the rows that have that part" (
  seed: u64,
) {
  set_time_limit(120s)
  var rng = random.new(seed)
  library = invent_library(edit rng)
  sample = library.recordings[rng.below(library.recordings.size)]
  pages = Shelf.all.map(shelf => Page.shelf(shelf)) + [
    Page.entry(:recording(sample.original)),
    :entry(:artist(sample.artist)),
    :entry(:album(sample.album)),
    :entry(:person(sample.singer)),
    :topics,
    :values(:subject),
  ]
  for page in pages {
    var browser = Browser()
    browser.open(library, page)
    rows = browser.rows(library)

    // Few names have an apostrophe, so one that does is always tried.
    quoted = rows.filter(row => row.name(library).contains("'")).first_items(1)
    for row in rng.sample(rows, min(rows.size, 2)) + quoted {
      name = row.name(library)
      part = name[rng.below(3)..name.size - rng.below(2)].trim()
      margins = List.filled_by(2, _ => pick(edit rng, ["", " ", "\u{a0}", " \u{a0} "]))
      spelled = part.chars.map(char => pick(edit rng, spellings(char))).join("")
      browser.search_for(margins.join(spelled))
      expect browser.rows(library)
        == rows.filter(other => other.name(library).lower_ascii().contains(part.lower_ascii()))

      stray = "{pick(edit rng, look_alikes.char_list())}"
      for search in [
        name + stray,
        name.replace("'", stray),
        name.replace(" ", stray),
        name.replace(" ", "  "),
      ] {
        browser.search_for(search)
        expect search == name or browser.rows(library).is_empty()
      }
    }
  }
}
