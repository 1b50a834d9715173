// The station's record library: what's on its shelves, and how the entries refer to one another.
import ./subjects { Subject }

pub type PersonId = index of Library.people
pub type ArtistId = index of Library.artists
pub type AlbumId = index of Library.albums
pub type RecordingId = index of Library.recordings

pub type Voice = woman | man
pub type Role = vocals | guitar | keyboards | bass | drums
pub type Genre = folk | soul | rock | country | pop | blues | jazz | reggae
pub type Pace = slow | steady | fast
pub type Sleeve = red | orange | yellow | green | blue | purple | black | white
pub type Sound = saxophone | whistling | harmonica | strings | organ | handclaps | flute | banjo

pub table Town | title: Str {
  ashby        | "Ashby"
  carrow       | "Carrow"
  dunmere      | "Dunmere"
  eastwick     | "Eastwick"
  fenby        | "Fenby"
  kelsey       | "Kelsey"
  marlpool     | "Marlpool"
  saltney      | "Saltney"
}

pub data Person { name: Text, voice: Voice }

// One person's time in one role. Both years are included.
pub data Stint { person: PersonId, role: Role, first_year: Int, last_year: Int }

// A band, or a solo act, whose lineup is one singer.
pub data Artist { name: Text, genre: Genre, town: Town, lineup: List<Stint> }

// A compilation has only reissues of recordings that first came out on other albums.
pub data Album {
  title: Text,
  artist: ArtistId,
  year: Int,
  sleeve: Sleeve,
  is_compilation: Bool,
  tracks: List<RecordingId> = [],
}

// A recording's index card. It repeats some facts of its album, artist and singer, so that a
// caller's details can be checked against the card alone.
pub data Recording {
  title: Text,
  subject: Subject,
  // The song's first recording, which is this one unless it's a cover.
  original: RecordingId,
  artist: ArtistId,
  town: Town,
  genre: Genre,
  singer: PersonId,
  voice: Voice,
  // The album that it first came out on. A reissue doesn't change the year or the sleeve.
  album: AlbumId,
  year: Int,
  sleeve: Sleeve,
  pace: Pace,
  sound: Sound,
}

pub data Library {
  people: List<Person> = [],
  artists: List<Artist> = [],
  albums: List<Album> = [],
  recordings: List<Recording> = [],
}

// No recording contradicts a lineup, its original, or the entries whose facts its card repeats.
pub spec fn Library.is_consistent(self) -> Bool {
  every id: RecordingId, recording in @recordings {
    @was_singer_of(recording.artist, recording.singer, recording.year)
      and @follows_original(id, recording)
      and @bears_out(recording)
  }
}

pub spec fn Library.was_singer_of(self, id: ArtistId, person: PersonId, year: Int) -> Bool {
  artist = @artists.get(Int(id)) else return false
  any stint in artist.lineup {
    stint.person == person and stint.role == :vocals and stint.first_year <= year <= stint.last_year
  }
}

spec fn Library.follows_original(self, id: RecordingId, recording: Recording) -> Bool {
  original = @recordings.get(Int(recording.original)) else return false
  original.original == recording.original
    and (recording.original == id or original.year < recording.year)
}

spec fn Library.bears_out(self, card: Recording) -> Bool {
  album = @albums.get(Int(card.album)) else return false
  artist = @artists.get(Int(card.artist)) else return false
  singer = @people.get(Int(card.singer)) else return false
  (card.artist, card.year, card.sleeve) == (album.artist, album.year, album.sleeve)
    and (card.town, card.genre) == (artist.town, artist.genre)
    and card.voice == singer.voice
}

pub fn Artist.is_solo(self) -> Bool { @lineup.size == 1 }

// The artist's lead singers, earliest first.
pub fn Artist.singers(self) -> List<Stint> { @lineup.filter(stint => stint.role == :vocals) }

// Every stint of this person's, with the artist that it was for, earliest first.
pub fn Library.career(self, person: PersonId) -> List<(ArtistId, Stint)> {
  claim every id: ArtistId, artist in @artists {
    every stint in artist.lineup {
      if stint.person == person { result.has((id, stint)) }
    }
  }

  var career = List<(ArtistId, Stint)>()
  for id: ArtistId, artist in @artists {
    for stint in artist.lineup {
      if stint.person == person { career.push((id, stint)) }
    }
  }

  career.sorted_by(((_, stint)) => stint.first_year)
}

// The recordings that pass a test, earliest first.
pub fn Library.recordings_where(self, passes: fn(Recording) -> Bool) -> List<RecordingId> {
  claim every id: RecordingId {
    result.has(id) == (Int(id) < @recordings.size and passes(@recordings[id]))
  }

  var found = List<RecordingId>()
  for id: RecordingId, recording in @recordings {
    if passes(recording) { found.push(id) }
  }

  found
}

// The albums that pass a test, earliest first.
pub fn Library.albums_where(self, passes: fn(Album) -> Bool) -> List<AlbumId> {
  claim every id: AlbumId {
    result.has(id) == (Int(id) < @albums.size and passes(@albums[id]))
  }

  var found = List<AlbumId>()
  for id: AlbumId, album in @albums {
    if passes(album) { found.push(id) }
  }

  found
}

// The artists that pass a test.
fn Library.artists_where(self, passes: fn(Artist) -> Bool) -> List<ArtistId> {
  claim every id: ArtistId {
    result.has(id) == (Int(id) < @artists.size and passes(@artists[id]))
  }

  var found = List<ArtistId>()
  for id: ArtistId, artist in @artists {
    if passes(artist) { found.push(id) }
  }

  found
}

// The five functions below are the links that a mistake can come from. Making a mistake and judging
// a mix-up both go by them. A seed's callers depend on the order of their results.

// The song's other recordings, earliest first.
pub fn Library.other_versions(self, id: RecordingId) -> List<RecordingId> {
  claim every version: RecordingId, other in @recordings {
    result.has(version) == (version != id and other.original == @recordings[id].original)
  }

  original = id.original
  @recordings_where(other => other.original == original).filter(other => other != id)
}

// The bands that the recording's singer had left by then. A solo act isn't a band.
pub fn Library.former_bands(self, id: RecordingId) -> List<ArtistId> {
  recording = @recordings[id]
  earlier_acts = @artists_where(artist => {
    artist.lineup.any(
      stint => stint.person == recording.singer and stint.last_year < recording.year
    )
  })

  earlier_acts.filter(act => act != recording.artist and not @artists[act].is_solo())
}

// Those who fronted the recording's band in other years.
pub fn Library.other_singers(self, id: RecordingId) -> List<PersonId> {
  @artists[id.artist].singers().map(stint => stint.person).filter(singer => singer != id.singer)
}

// The tracks just before and after the recording on its first album.
pub fn Library.tracks_beside(self, id: RecordingId) -> List<RecordingId> {
  spec order = @albums[@recordings[id].album].tracks
  claim every track: RecordingId {
    result.has(track) == any at in 1..order.size {
      (order[at - 1] == id and order[at] == track) or (order[at - 1] == track and order[at] == id)
    }
  }

  tracks = id.album.tracks
  var found = List<RecordingId>()
  for at in 1..tracks.size {
    if tracks[at] == id { found.push(tracks[at - 1]) }
    if tracks[at - 1] == id { found.push(tracks[at]) }
  }

  found
}

// The compilations that have this recording.
pub fn Library.reissues(self, id: RecordingId) -> List<AlbumId> {
  @albums_where(album => album.is_compilation and album.tracks.has(id))
}
