// Invents the musicians: bands whose singers leave, and what those singers did next.
import random { Rng }
import ./library { Artist, Genre, Library, Person, PersonId, Role, Stint, Town, Voice }
import ./names { Names, pick }

const band_count = 24
const earliest_year = 1960

// A singer who has left a band, and the first year that they can work for someone else.
data FreeSinger { person: PersonId, from_year: Int }

type Scene { library: Library, rng: Rng, names: Names, free_singers: List<FreeSinger> = [] }
  claim every artist in @library.artists { all_span_years(artist.lineup) }

// Each stint ends in a later year than it began, which leaves room to date its albums.
pub spec fn all_span_years(lineup: [Stint]) -> Bool {
  every stint in lineup { stint.first_year < stint.last_year }
}

// Returns a library of people and artists, who haven't recorded anything yet.
pub fn invent(take rng: Rng) -> Library {
  claim result.recordings.is_empty()
  claim every artist in result.artists { all_span_years(artist.lineup) }

  names = Names(edit rng)
  var scene = Scene { library: Library {}, rng, names }
  for band in 0..band_count { scene.form_band(earliest_year + band * 3 / 4) }

  while scene.free_singers.pop() is some(singer) { scene.go_solo(singer) }

  take scene.library
}

fn Scene.new_person(edit self) -> PersonId {
  voice = pick(edit @rng, Voice.all)
  @library.people.push(Person { name: @names.person(voice, edit @rng), voice })
  PersonId.at(@library.people, @library.people.size - 1)
}

// Finds a singer for a band: sometimes one who has left another band by then, or else a newcomer.
fn Scene.hire_singer(edit self, year: Int) -> PersonId {
  if @rng.below(2) == 0 and @free_singers.find_where(free => free.from_year <= year) is some(at) {
    return @free_singers.remove(at).person
  }

  @new_person()
}

fn Scene.singing_stint(edit self, person: PersonId, first_year: Int) -> Stint {
  Stint { person, role: :vocals, first_year, last_year: first_year + @rng.between(3, 5) }
}

// Every band has two singers in turn. The first leaves for a career elsewhere.
fn Scene.form_band(edit self, year: Int) {
  founder = @singing_stint(@new_person(), year)
  successor = @singing_stint(@hire_singer(founder.last_year + 1), founder.last_year + 1)
  var lineup: List<Stint> = [founder, successor]
  for role in [pick(edit @rng, [Role.guitar, Role.keyboards]), Role.bass, Role.drums] {
    person = @new_person()
    lineup.push(Stint { person, role, first_year: year, last_year: successor.last_year })
  }

  @add_artist(@names.band(), lineup)
  @free_singers.push(FreeSinger { person: founder.person, from_year: founder.last_year + 1 })
}

fn Scene.go_solo(edit self, singer: FreeSinger) {
  stint = @singing_stint(singer.person, singer.from_year + @rng.below(2))
  @add_artist(@library.people[singer.person].name, [stint])
}

fn Scene.add_artist(edit self, take name: Text, take lineup: List<Stint>) {
  proved require all_span_years(lineup)

  genre = pick(edit @rng, Genre.all)
  town = pick(edit @rng, Town.all)
  @library.artists.push(Artist { name, genre, town, lineup })
}
