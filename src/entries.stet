// The library as the player reads it: an entry for each recording, artist, album and person, with
// links to other entries.
import ./details { Detail, Topic, fact, fits }
import ./library {
  AlbumId, ArtistId, Library, PersonId, Recording, RecordingId, Role, Sleeve, Stint,
}
import ./mistakes { Mistake, Source, comes_from_link }

pub type Entry = recording(RecordingId) | artist(ArtistId) | album(AlbumId) | person(PersonId)

// `relation` says what the linked entry is to the one being read, and `years` says when.
pub data Link { relation: Text, years: Text, entry: Entry }

pub fn Entry.title(self, library: Library) -> Str {
  match self {
    :recording(id) => id.title
    :artist(id) => id.name
    :album(id) => id.title
    :person(id) => id.name
  }
}

pub table kind(entry: Entry) -> Str {
  :recording(_) => "Recording"
  :artist(_)    => "Artist"
  :album(_)     => "Album"
  :person(_)    => "Musician"
}

// What the entry says, in the form that a caller's details take.
fn Entry.facts(self, library: Library) -> List<Detail> {
  match self {
    :recording(id) => Topic.all.map(topic => fact(library.recordings[id], topic))
    :artist(id) => [:artist(id), :genre(id.genre), :town(id.town)]
    :album(id) => [:artist(id.artist), :year(id.year), :sleeve(id.sleeve)]
    :person(id) => [:singer(id), :voice(id.voice)]
  }
}

// Whether the entry agrees with a detail, or none if it says nothing on that topic.
pub fn Entry.agrees_with(self, library: Library, detail: Detail) -> Bool? {
  // A recording is judged on every detail, and by the same test that gives a request one answer.
  claim if self is :recording(id) { result == fits(library.recordings[id], detail) }
  claim if self is :artist(id) {
    match detail {
      :artist(artist) => result == (artist == id)
      :genre(genre) => result == (genre == library.artists[id].genre)
      :town(town) => result == (town == library.artists[id].town)
      else => result is none
    }
  }

  claim if self is :album(id) {
    match detail {
      :artist(artist) => result == (artist == library.albums[id].artist)
      :year(year) => result == (year == library.albums[id].year)
      :sleeve(sleeve) => result == (sleeve == library.albums[id].sleeve)
      else => result is none
    }
  }

  claim if self is :person(id) {
    match detail {
      :singer(singer) => result == (singer == id)
      :voice(voice) => result == (voice == library.people[id].voice)
      else => result is none
    }
  }

  facts = @facts(library)
  stated = try facts.first_where(stated => stated.topic() == detail.topic())
  stated == detail
}

// A few words for a row of a list, with those that identify the entry first.
pub fn Entry.summary(self, library: Library) -> Text {
  match self {
    :recording(id) => {
      sound = "{id.genre.name}, {id.pace.name}, {id.sound.name}"
      "{id.artist.name} · {id.voice.name} · {sound} · {id.subject.phrase}"
    }
    :artist(id) => {
      kind = if library.artists[id].is_solo() { "solo act" } else { "band" }
      "{id.genre.name} {kind} from {id.town.title}"
    }
    :album(id) => "{id.artist.name} · {id.sleeve.name} sleeve"
    :person(id) => {
      acts = library.career(id).map(((artist, _)) => act_name(library, artist))
      "{id.voice.name} · {acts.join(", then ")}"
    }
  }
}

// The top of the entry's own page. With its title and links, this gives all of its facts.
pub fn Entry.description(self, library: Library) -> Text {
  match self {
    :recording(id) => "A {id.pace.name} {id.genre.name} song about {id.subject.phrase}, with {id.sound.name}, sung by a {id.voice.name}. "
      + "Released in {id.year} in {sleeve_phrase(id.sleeve)}, by an act from {id.town.title}."
    :artist(_) => "A {@summary(library)}."
    :album(id) => {
      kind = if id.is_compilation { "A compilation of older recordings" } else { "An album" }
      "{kind} by {id.artist.name}, released in {id.year} in {sleeve_phrase(id.sleeve)}."
    }
    :person(id) => {
      roles = library.career(id).map(((artist, stint)) => {
        if library.artists[artist].is_solo() {
          "went solo"
        } else {
          "was on {stint.role.name} for {artist.name}"
        }
      })

      "A {id.voice.name} who {roles.join(", and then ")}."
    }
  }
}

fn sleeve_phrase(sleeve: Sleeve) -> Text {
  article = if sleeve == :orange { "an" } else { "a" }
  "{article} {sleeve.name} sleeve"
}

fn act_name(library: Library, id: ArtistId) -> Text {
  if library.artists[id].is_solo() { "solo" } else { id.name }
}

// A link that's dated by the entry itself.
pub fn link_to(library: Library, relation: Str, entry: Entry) -> Link {
  claim result.entry == entry

  years = match entry {
    :recording(id) => "{id.year}"
    :album(id) => "{id.year}"
    :artist(id) => span(id.lineup)
    :person(id) => span(library.career(id).map(((_, stint)) => stint))
  }

  Link { relation, years, entry }
}

fn span(stints: [Stint]) -> Text {
  first = stints.map(stint => stint.first_year).min() else panic("everyone has had a stint")
  last = stints.map(stint => stint.last_year).max() else panic("everyone has had a stint")
  "{first}-{(last % 100).zero_pad(2)}"
}

table role_title(role: Role) -> Str {
  :vocals    => "Vocals"
  :guitar    => "Guitar"
  :keyboards => "Keyboards"
  :bass      => "Bass"
  :drums     => "Drums"
}

pub fn Entry.links(self, library: Library) -> List<Link> {
  match self {
    :recording(id) => recording_links(library, id)
    :artist(id) => artist_links(library, id)
    :album(id) => album_links(library, id)
    :person(id) => person_links(library, id)
  }
}

fn recording_links(library: Library, id: RecordingId) -> List<Link> {
  claim leads_to(result, :artist(library.recordings[id].artist))
  claim leads_to(result, :person(library.recordings[id].singer))
  claim leads_to(result, :album(library.recordings[id].album))
  claim every reissue: AlbumId, album in library.albums {
    if album.is_compilation and album.tracks.has(id) { leads_to(result, :album(reissue)) }
  }

  claim every version: RecordingId, other in library.recordings {
    if version != id and other.original == library.recordings[id].original {
      leads_to(result, :recording(version))
    }
  }

  var links: List<Link> = [
    link_to(library, "Artist", :artist(id.artist)),
    link_to(library, "Singer", :person(id.singer)),
    link_to(library, "Album", :album(id.album)),
  ]
  for album in library.reissues(id) { links.push(link_to(library, "Reissue", :album(album))) }

  versions = library.other_versions(id)
  for at, version in versions {
    invariant every done in versions[..at] { leads_to(links, :recording(done)) }

    relation = if version == id.original { "Original" } else { "Cover" }
    links.push(link_to(library, relation, :recording(version)))
  }

  links
}

fn artist_links(library: Library, id: ArtistId) -> List<Link> {
  claim every stint in library.artists[id].lineup { leads_to(result, :person(stint.person)) }

  var links = id.lineup.map(stint => Link {
    relation: role_title(stint.role),
    years: span([stint]),
    entry: :person(stint.person),
  })

  for album in library.albums_where(album => album.artist == id) {
    relation = if album.is_compilation { "Reissue" } else { "Album" }
    links.push(link_to(library, relation, :album(album)))
  }

  links
}

fn album_links(library: Library, id: AlbumId) -> List<Link> {
  claim every track in library.albums[id].tracks { leads_to(result, :recording(track)) }

  var links: List<Link> = [link_to(library, "Artist", :artist(id.artist))]
  for at, track in id.tracks {
    links.push(link_to(library, "Track {at + 1}", :recording(track)))
  }

  links
}

fn person_links(library: Library, id: PersonId) -> List<Link> {
  claim every act: ArtistId, artist in library.artists {
    if artist.lineup.any(stint => stint.person == id) { leads_to(result, :artist(act)) }
  }

  var links = library.career(id).map(((artist, stint)) => Link {
    relation: role_title(stint.role),
    years: span([stint]),
    entry: :artist(artist),
  })

  for recording in library.recordings_where(recording => recording.singer == id) {
    links.push(link_to(library, "Sang", :recording(recording)))
  }

  links
}

spec fn leads_to(links: [Link], entry: Entry) -> Bool {
  any link in links { link.entry == entry }
}

pub spec fn entry_of(source: Source) -> Entry {
  match source {
    :other_version(id) | :track_beside(id) => :recording(id)
    :former_band(id) => :artist(id)
    :other_singer(id) => :person(id)
    :reissue(id) => :album(id)
  }
}

// Where the help sends the player from a recording: to the source itself, or a step short of it.
spec fn first_stop(recording: Recording, source: Source) -> Entry {
  match source {
    :other_version(_) | :reissue(_) => entry_of(source)
    :former_band(_) => :person(recording.singer)
    :other_singer(_) => :artist(recording.artist)
    :track_beside(_) => :album(recording.album)
  }
}

// One or two links lead from the right recording to the source of the mistake, whose entry agrees
// with the wrong detail.
pub proof fn mistake_can_be_found(
  library: Library,
  id: RecordingId,
  mistake: Mistake,
  stop: Entry,
) {
  require comes_from_link(library, id, mistake)
  require stop == first_stop(library.recordings[id], mistake.source)

  spec source = entry_of(mistake.source)
  claim if Entry.recording(id).links(library) returns links { leads_to(links, stop) }
  claim if stop.links(library) returns links { stop == source or leads_to(links, source) }
  claim if source.agrees_with(library, mistake.detail) returns agrees { agrees == true }
}
