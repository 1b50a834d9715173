// Fills the shelves: each artist's albums, with their new songs and covers, and later compilations.
import random { Rng }
import ./careers
import ./library {
  Album, AlbumId, ArtistId, Library, Pace, PersonId, Recording, RecordingId, Sleeve, Sound,
}
import ./names { Titles, compilation_title, pick }
import ./subjects { Subject }

const tracks_per_album = 5
const cover_percent = 35

// An album that's yet to be made. One without a singer is a compilation.
data Booking { artist: ArtistId, year: Int, singer: PersonId? }

type Studio { library: Library, rng: Rng, titles: Titles, subjects: List<Subject> = [] }
  claim @library.is_consistent()

spec fn has_its_singer(library: Library, booking: Booking) -> Bool {
  singer = booking.singer else return true
  library.was_singer_of(booking.artist, singer, booking.year)
}

pub fn invent_library(edit rng: Rng) -> Library {
  claim result.is_consistent()

  library = careers.invent(random.new(rng.next()))
  bookings = book_albums(library, edit rng)
  var studio = Studio { library, titles: Titles(edit rng), rng: random.new(rng.next()) }
  for booking in bookings { studio.release(booking) }

  take studio.library
}

// The albums are in order of year, so that a cover or a reissue can draw on what came before it.
fn book_albums(library: Library, edit rng: Rng) -> List<Booking> {
  proved require every artist in library.artists { careers.all_span_years(artist.lineup) }
  claim every booking in result { has_its_singer(library, booking) }

  var bookings = List<Booking>()
  for id: ArtistId, artist in library.artists {
    singers = artist.singers()
    for stint in singers {
      for year in [stint.first_year + rng.below(2), stint.last_year - rng.below(2)] {
        bookings.push(Booking { artist: id, year, singer: stint.person })
      }
    }

    if rng.below(2) == 0 {
      year = singers[singers.size - 1].last_year + rng.between(1, 3)
      bookings.push(Booking { artist: id, year, singer: none })
    }
  }

  bookings.sorted_by(booking => booking.year)
}

fn Studio.release(edit self, booking: Booking) {
  proved require has_its_singer(@library, booking)
  claim @library.artists == old @library.artists

  is_compilation = booking.singer is none
  title = if is_compilation {
    compilation_title(booking.artist.name, edit @rng)
  } else {
    @titles.album()
  }

  sleeve = pick(edit @rng, Sleeve.all)
  album = AlbumId(@library.albums.size)
  @library.albums.push(Album {
    title,
    artist: booking.artist,
    year: booking.year,
    sleeve,
    is_compilation,
  })

  if booking.singer is some(singer) {
    for _ in 0..tracks_per_album { @record(album, singer) }
  } else {
    back_catalog = @library.recordings_where(recording => recording.artist == booking.artist)
    @library.albums[album].tracks = @rng.sample(back_catalog, tracks_per_album)
  }
}

fn Studio.record(edit self, album: AlbumId, singer: PersonId) {
  proved require @library.albums.get(Int(album)) is some(booked)
    and @library.was_singer_of(booked.artist, singer, booked.year)
  claim @library.artists == old @library.artists
  claim @library.albums.get(Int(album)) is some(booked)
    and @library.was_singer_of(booked.artist, singer, booked.year)

  id = RecordingId(@library.recordings.size)
  covered = if @rng.below(100) < cover_percent { @song_to_cover(album) } else { none }
  subject = if covered is some(original) { original.subject } else { @next_subject() }
  title = if covered is some(original) { copy original.title } else { @titles.song(subject) }
  pace = pick(edit @rng, Pace.all)
  sound = pick(edit @rng, Sound.all)
  @library.recordings.push(Recording {
    title,
    subject,
    original: covered else id,
    artist: album.artist,
    town: album.artist.town,
    genre: album.artist.genre,
    singer,
    voice: singer.voice,
    album,
    year: album.year,
    sleeve: album.sleeve,
    pace,
    sound,
  })

  @library.albums[album].tracks.push(id)
}

// Picks a song from an earlier year that this artist hasn't recorded, if there is one.
fn Studio.song_to_cover(edit self, album: AlbumId) -> RecordingId? {
  claim identical(@library, old @library)
  claim if result is some(id) {
    @library.recordings.get(Int(id)) is some(song)
      and song.original == id
      and song.year < @library.albums[album].year
  }

  known = @library.recordings_where(other => other.artist == album.artist).map(id => id.original)
  earlier =
    @library.recordings_where(other => other.year < album.year and not known.has(other.original))
  version = try @rng.choice(earlier)
  version.original
}

// Subjects come round evenly, so that none is rare enough to give a request away.
fn Studio.next_subject(edit self) -> Subject {
  if @subjects.is_empty() { @subjects = @rng.sample(Subject.all, Subject.all.size) }
  @subjects.pop() else panic("the subjects were just refilled")
}
