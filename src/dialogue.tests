import ./calls { Call }
import ./details { fact }
import ./fixtures { beacon, beacon_cover, boxcar, cover_request, jalopy, small_library }
import ./mistakes { Mistake }
import ./shows { Show }

fn said(caller: Caller, call: Call, latest: Move?) -> Text {
  speech(small_library(), caller, call.notes(), call.status, latest)
}

test "a caller opens with three details" {
  expect said(:dennis, Call(cover_request()), none) == """
    “Quiet night in the lobby. I'm after that song about a lighthouse. A woman sings it. It came out the summer I got married, so 1965.”
    """
}

test "a caller answers a question, turns down a wrong record and thanks you for the right one" {
  var call = Call(cover_request())
  call.ask(3)
  expect said(:joyce, call, :ask(3)) == "“It's a soul number.”"
  call.play(beacon)
  expect said(:joyce, call, :play(beacon)).contains("not Beacon Blues by The Tin Herons")
  call.play(beacon_cover)
  expect said(:joyce, call, :play(beacon_cover)) == "“I find in your favor.”"
}

test "a caller who runs out of goodwill is heard to hang up" {
  var call = Call(cover_request())
  for id in [beacon, boxcar, jalopy] { call.play(id) }

  expect said(:sid, call, :play(jalopy)).ends_with("Click.")
}

test "the explanation names the record, the wrong detail and its link" {
  library = small_library()
  expect explanation(library, :dennis, cover_request()) == """
    It was Beacon Blues by Ada Finch, 1974. Not “from 1965”: Dennis was thinking of the 1965 original by The Tin Herons.
    """

  mistake = Mistake { detail: :artist(fixtures.herons), source: :former_band(fixtures.herons) }
  expect explanation(library, :bev, Request { ..cover_request(), mistake })
    .ends_with("Bev was thinking of Ada Finch's old band, The Tin Herons.")
}

test "nobody rings twice in one show" (seed: u64) { expect Set.of(cast(seed)).size == caller_count }

test "a solo act isn't worded like its singer" {
  expect memory(small_library(), :sid, :artist(fixtures.ada_solo))
    == "It's a solo record by Ada Finch."
}

// The word that a player would go by, whether in the caller's memory or in the note of it.
fn key_word(library: Library, detail: Detail) -> Text {
  match detail {
    :subject(subject) => subject.phrase
    :year(year) => "{year}"
    :artist(artist) => artist.name
    :singer(singer) => singer.name
    :voice(voice) => " {voice.name}"
    :genre(genre) => genre.name
    :town(town) => town.title
    :sleeve(sleeve) => sleeve.name
    :pace(pace) => pace.name
    :sound(sound) => sound.name
  }
}

test "however a caller words a detail, it says what the note says" {
  library = Show(1).library
  details = library.recordings.flat_map(recording => Topic.all.map(topic => fact(recording, topic)))
  for detail in Set.of(details) {
    word = key_word(library.value, detail)
    expect detail.note(library.value).contains(word)
    for caller in Caller.all { expect memory(library.value, caller, detail).contains(word) }
  }
}
