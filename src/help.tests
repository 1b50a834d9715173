// What the help says, and that the game agrees with it.
import ./app { App }
import ./details { Detail, fits }
import ./entries { Entry }
import ./library { Library, RecordingId }
import ./mixups { is_right_mixup }
import ./player { Player, unwrapped }

test "the help fits the screen, and leaves the player where they were" {
  var player = Player(1)
  before = player.types("1\r")
  help = player.types("?")
  expect help.contains("give up on this caller") and not help.contains("…")
  expect player.types("p") == before
}

test "the help teaches the suspects, crossing off and the mix-up, down to its last row" {
  var player = Player(1)
  help = player.types("?")
  for words in [
    "Suspects shelf lists all that miss at most one",
    "Tab s next shelf, Suspects shelf",
    "x     cross off, or restore",
    "m     name the mix-up, or withdraw it",
    "200 more if you've named the mix-up",
    "? q   this page, quit",
  ] {
    expect help.contains(words)
  }
}

test "the help gives both prices, and says which questions cost more" {
  var player = Player(1)
  help = player.types("?")
  for words in [
    "Asking the year, act or singer costs 2 ♥",
    "other questions 1 ♥ and a wrong record 2 ♥",
    "never take the last ♥",
  ] {
    expect help.contains(words)
  }
}

const first_album_rule = "A recording's year, its sleeve and the track beside it go by its first album, never by a reissue."

test "the help says that the first album is what counts, and still shows whole" {
  var player = Player(1)
  help = player.types("?")
  expect unwrapped(help).contains(first_album_rule) and not help.contains("…")
  for keys in "1-6,↑ ↓,Enter,Esc,Tab s,/,f c,x,m,p,g,? q".split(',') {
    expect help.contains(" {keys.pad_end(6)}")
  }
}

// The tests below take the help at its word. They read its rules off the screen, so one that's
// reworded needs a new reading here.
fn help_lines(app: App) -> List<Text> {
  var player = Player.of(app)
  player.types("").lines().map(line => "{line.replace("│", "").trim()}")
}

fn linked(library: Library, entry: Entry, relations: [Str]) -> List<Entry> {
  entry.links(library).filter(link => relations.has(link.relation)).map(link => link.entry)
}

fn tracks_beside(library: Library, id: RecordingId) -> List<Entry> {
  tracks = Entry.album(id.album).links(library).filter(link => link.relation.starts_with("Track"))
  at = tracks.find_where(link => link.entry == :recording(id)) else panic("it's on that album")
  [at - 1, at + 1].filter_map(place => tracks.get(place)?.entry)
}

// The entries that one of the help's bullets describes, for this right recording.
fn described(library: Library, id: RecordingId, bullet: Str) -> List<Entry> {
  record = Entry.recording(id)
  match bullet {
    "another version of the song" => linked(library, record, ["Original", "Cover"])
    "a reissue" => linked(library, record, ["Reissue"])
    "the band's other singer" =>
      linked(library, :artist(id.artist), ["Vocals"]).filter(entry => entry != :person(id.singer))
    "the singer's former band" => library.career(id.singer)
      .filter(((act, stint)) => stint.last_year < id.year and act != id.artist)
      .filter(((act, _)) => not library.artists[act].is_solo())
      .map(((act, _)) => Entry.artist(act))
    "the track beside it on its first album" => tracks_beside(library, id)
    else => panic("there's no reading of “{bullet}”")
  }
}

test "whatever the help describes wins the bonus, if it has a ✓ for the wrong detail" (seed: u64) {
  set_time_limit(120s)
  app = App(seed)
  bullets = help_lines(app)
    .flat_map(line => line.split_text("•").list()[1..].map(bullet => "{bullet.trim()}"))
  expect bullets.size == 5

  library = app.show.library.value
  for call in app.show.calls {
    request = call.request
    marked = bullets
      .flat_map(bullet => described(library, request.answer, bullet))
      .filter(entry => entry.agrees_with(library, request.mistake.detail) == true)
    expect not marked.is_empty() and marked.all(entry => is_right_mixup(library, request, entry))
  }
}

fn fits_a_reissue(library: Library, id: RecordingId, detail: Detail) -> Bool {
  library.reissues(id).any(album => detail == :year(album.year) or detail == :sleeve(album.sleeve))
}

test "going by the help, only the right recording fits five of the six details" (seed: u64) {
  set_time_limit(120s)
  app = App(seed)
  do_reissues_count = not help_lines(app).join(" ").contains("never by a reissue")
  library = app.show.library.value
  for call in app.show.calls {
    for id: RecordingId, recording in library.recordings {
      fitted = call.request.details.count(detail => {
        fits(recording, detail) or (do_reissues_count and fits_a_reissue(library, id, detail))
      })

      expect if id == call.request.answer { fitted == 5 } else { fitted < 5 }
    }
  }
}
