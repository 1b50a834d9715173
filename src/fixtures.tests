// A library that's small enough to reason about by hand, and a way to go through any library.
import ./entries { Entry }
import ./library {
  Album, AlbumId, Artist, ArtistId, Library, Person, PersonId, Recording, RecordingId, Stint,
}
import ./mistakes { Mistake }
import ./requests { Request }

pub const ada = PersonId(0)
pub const ned = PersonId(1)
pub const herons = ArtistId(0)
pub const ada_solo = ArtistId(1)
pub const best_of = AlbumId(3)

pub const beacon = RecordingId(0)        // Ada with the Herons, 1965
pub const boxcar = RecordingId(1)        // the next track on that album
pub const jalopy = RecordingId(2)        // Ned with the Herons, 1970
pub const beacon_cover = RecordingId(3)  // Ada alone, 1974

pub fn small_library() -> Library {
  first = Recording {
    title: "Beacon Blues",
    subject: :lighthouse,
    original: beacon,
    artist: herons,
    town: :fenby,
    genre: :folk,
    singer: ada,
    voice: :woman,
    album: AlbumId(0),
    year: 1965,
    sleeve: :red,
    pace: :slow,
    sound: :flute,
  }

  Library {
    people: [Person { name: "Ada Finch", voice: :woman }, Person { name: "Ned Pike", voice: :man }],
    artists: [
      Artist {
        name: "The Tin Herons",
        genre: :folk,
        town: :fenby,
        lineup: [
          Stint { person: ada, role: :vocals, first_year: 1964, last_year: 1968 },
          Stint { person: ned, role: :vocals, first_year: 1969, last_year: 1972 },
        ],
      },
      Artist {
        name: "Ada Finch",
        genre: :soul,
        town: :ashby,
        lineup: [Stint { person: ada, role: :vocals, first_year: 1970, last_year: 1975 }],
      },
    ],
    albums: [
      Album {
        title: "Late Hours",
        artist: herons,
        year: 1965,
        sleeve: :red,
        is_compilation: false,
        tracks: [beacon, boxcar],
      },
      Album {
        title: "Open Water",
        artist: herons,
        year: 1970,
        sleeve: :blue,
        is_compilation: false,
        tracks: [jalopy],
      },
      Album {
        title: "Fair Weather",
        artist: ada_solo,
        year: 1974,
        sleeve: :green,
        is_compilation: false,
        tracks: [beacon_cover],
      },
      Album {
        title: "Best of Tin Herons",
        artist: herons,
        year: 1975,
        sleeve: :blue,
        is_compilation: true,
        tracks: [jalopy, beacon],
      },
    ],
    recordings: [
      first,
      Recording {
        ..first,
        title: "Blue Boxcar",
        subject: :train,
        original: boxcar,
        pace: :fast,
        sound: :banjo,
      },
      Recording {
        ..first,
        title: "Oh, Jalopy",
        subject: :car,
        original: jalopy,
        singer: ned,
        voice: :man,
        album: AlbumId(1),
        year: 1970,
        sleeve: :blue,
      },
      Recording {
        ..first,
        artist: ada_solo,
        town: :ashby,
        genre: :soul,
        album: AlbumId(2),
        year: 1974,
        sleeve: :green,
        pace: :steady,
      },
    ],
  }
}

// Asks for the cover of Beacon Blues, but gives the original's year.
pub fn cover_request() -> Request {
  Request {
    answer: beacon_cover,
    details: [
      :subject(:lighthouse),
      :voice(:woman),
      :year(1965),
      :genre(:soul),
      :pace(:steady),
      :sound(:flute),
    ],
    mistake: Mistake { detail: :year(1965), source: :other_version(beacon) },
  }
}

// The hashes in seeds.tests depend on this order.
pub fn all_entries(library: Library) -> List<Entry> {
  var entries = library.recordings_where(_ => true).map(id => Entry.recording(id))
  for id: AlbumId, _ in library.albums { entries.push(:album(id)) }
  for id: ArtistId, _ in library.artists { entries.push(:artist(id)) }
  for id: PersonId, _ in library.people { entries.push(:person(id)) }
  entries
}
