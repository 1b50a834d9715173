import ./fixtures { ada, beacon, beacon_cover, best_of, herons, small_library }
import ./shows { Show }

fn link_lines(entry: Entry) -> List<Text> {
  library = small_library()
  entry.links(library).map(link => "{link.relation}: {link.entry.title(library)}, {link.years}")
}

test "a recording links to its artist, singer, albums and other versions" {
  expect link_lines(:recording(beacon)) == [
    "Artist: The Tin Herons, 1964-72",
    "Singer: Ada Finch, 1964-75",
    "Album: Late Hours, 1965",
    "Reissue: Best of Tin Herons, 1975",
    "Cover: Beacon Blues, 1974",
  ]
  expect link_lines(:recording(beacon_cover)).has("Original: Beacon Blues, 1965")
}

test "a band lists its lineup and albums, and a singer her acts and recordings" {
  expect link_lines(:artist(herons)) == [
    "Vocals: Ada Finch, 1964-68",
    "Vocals: Ned Pike, 1969-72",
    "Album: Late Hours, 1965",
    "Album: Open Water, 1970",
    "Reissue: Best of Tin Herons, 1975",
  ]
  expect link_lines(:person(ada))[..3]
    == ["Vocals: The Tin Herons, 1964-68", "Vocals: Ada Finch, 1970-75", "Sang: Beacon Blues, 1965"]
  expect Entry.person(ada).summary(small_library()) == "woman · The Tin Herons, then solo"
}

test "an entry agrees, disagrees or has nothing to say" {
  library = small_library()
  album = Entry.album(best_of)
  expect album.agrees_with(library, :year(1975)) == true
  expect album.agrees_with(library, :year(1965)) == false
  expect album.agrees_with(library, :voice(:man)) is none
}

// This takes the route that the player is told to, so it's one or two links long.
test "following the answer's links finds the mistaken detail" (seed: u64) {
  show = Show(seed)
  library = show.library.value
  for call in show.calls {
    (route, source): (List<Str>, Entry) = match call.request.mistake.source {
      :other_version(id) => ([], :recording(id))
      :reissue(id) => ([], :album(id))
      :former_band(id) => (["Singer"], :artist(id))
      :other_singer(id) => (["Artist"], :person(id))
      :track_beside(id) => (["Album"], :recording(id))
    }

    var links = Entry.recording(call.request.answer).links(library)
    for relation in route {
      step = links.find_where(link => link.relation == relation) else panic("no {relation} link")
      links = links[step].entry.links(library)
    }

    expect links.any(link => link.entry == source)
    expect source.agrees_with(library, call.request.mistake.detail) == true
  }
}

test "an entry describes itself in a sentence or two" {
  library = small_library()
  expect Entry.recording(beacon).description(library)
    == "A slow folk song about a lighthouse, with flute, sung by a woman. "
      + "Released in 1965 in a red sleeve, by an act from Fenby."
  expect Entry.artist(herons).description(library) == "A folk band from Fenby."
  expect Entry.album(best_of).description(library).ends_with("released in 1975 in a blue sleeve.")
  expect Entry.person(ada).description(library)
    == "A woman who was on vocals for The Tin Herons, and then went solo."
}
