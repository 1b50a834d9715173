fn library_for(seed: u64) -> Library {
  var rng = random.new(seed)
  invent_library(edit rng)
}

test "a recording's card agrees with its album, artist and singer" (seed: u64) {
  library = library_for(seed)
  for id: RecordingId, recording in library.recordings {
    album = library.albums[recording.album]
    artist = library.artists[recording.artist]
    expect album.tracks.has(id) and not album.is_compilation and album.artist == recording.artist
    expect album.year == recording.year and album.sleeve == recording.sleeve
    expect artist.town == recording.town and artist.genre == recording.genre
    expect library.people[recording.singer].voice == recording.voice
  }
}

test "the singer was fronting the band in the year of the recording" (seed: u64) {
  library = library_for(seed)
  for recording in library.recordings {
    singers = library.artists[recording.artist].singers()
    at_the_time = singers.filter(stint => stint.first_year <= recording.year <= stint.last_year)
    expect at_the_time.map(stint => stint.person) == [recording.singer]
  }
}

test "a cover is later than its original, and is the same song by another artist" (seed: u64) {
  library = library_for(seed)
  var songs = Map<Text, RecordingId>(), versions = Set<(RecordingId, ArtistId)>()
  for id: RecordingId, recording in library.recordings {
    original = library.recordings[recording.original]
    expect original.original == recording.original
    expect original.title == recording.title and original.subject == recording.subject
    expect id == recording.original or original.year < recording.year
    expect songs.get_or_insert(recording.title, id) == recording.original
    versions.add((recording.original, recording.artist))
  }

  expect versions.size == library.recordings.size
  expect songs.size + 100 < library.recordings.size
}

test "a compilation reissues its own artist's earlier recordings" (seed: u64) {
  library = library_for(seed)
  for id: AlbumId, album in library.albums {
    expect Set.of(album.tracks).size == 5
    if not album.is_compilation { continue }
    for track in album.tracks {
      recording = library.recordings[track]
      expect recording.artist == album.artist and recording.year < album.year
      expect library.reissues(track) == [id]
    }
  }
}

test "no two albums share a title" (seed: u64) {
  albums = library_for(seed).albums
  expect Set.of(albums.map(album => album.title)).size == albums.size
}

test "the decks are large enough if every singer goes solo and nothing is a cover" {
  var rng = random.new(1)
  var titles = Titles(edit rng)
  most_albums = 24 * 3 * 2
  for _ in 0..most_albums { expect not titles.album().is_empty() }

  for subject in Subject.all {
    for _ in 0..(most_albums * tracks_per_album).ceil_div(Subject.all.size) {
      expect not titles.song(subject).contains("*")
    }
  }
}
