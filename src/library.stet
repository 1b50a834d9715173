// The station's record library: what's on its shelves, and how the entries refer to one another.

pub type PersonId = index of Library.people
pub type ArtistId = index of Library.artists

pub type Voice = woman | man
pub type Role = vocals | guitar | keyboards | bass | drums
pub type Genre = folk | soul | rock | country | pop | blues | jazz | reggae

pub table Town | title: Str {
  ashby        | "Ashby"
  carrow       | "Carrow"
  dunmere      | "Dunmere"
  eastwick     | "Eastwick"
  fenby        | "Fenby"
  kelsey       | "Kelsey"
  marlpool     | "Marlpool"
  saltney      | "Saltney"
}

pub data Person { name: Text, voice: Voice }

// One person's time in one role. Both years are included.
pub data Stint { person: PersonId, role: Role, first_year: Int, last_year: Int }

// A band, or a solo act, whose lineup is one singer.
pub data Artist { name: Text, genre: Genre, town: Town, lineup: List<Stint> }

pub data Library { people: List<Person> = [], artists: List<Artist> = [] }

pub fn Artist.is_solo(self) -> Bool { @lineup.size == 1 }

// The artist's lead singers, earliest first.
pub fn Artist.singers(self) -> List<Stint> { @lineup.filter(stint => stint.role == :vocals) }

// Every stint of this person's, with the artist that it was for, earliest first.
pub fn Library.career(self, person: PersonId) -> List<(ArtistId, Stint)> {
  var career = List<(ArtistId, Stint)>()
  for id: ArtistId, artist in @artists {
    for stint in artist.lineup {
      if stint.person == person { career.push((id, stint)) }
    }
  }

  career.sorted_by(((_, stint)) => stint.first_year)
}
