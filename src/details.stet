// The things that a caller can remember about a recording, which are also the library's filters.
import ./library { ArtistId, Genre, Library, Pace, PersonId, Recording, Sleeve, Sound, Town, Voice }
import ./subjects { Subject }

pub type Topic = subject | year | artist | singer | voice | genre | town | sleeve | pace | sound

pub type Detail =
  | subject(Subject)
  | year(Int)
  | artist(ArtistId)
  | singer(PersonId)
  | voice(Voice)
  | genre(Genre)
  | town(Town)
  | sleeve(Sleeve)
  | pace(Pace)
  | sound(Sound)

pub fn Detail.topic(self) -> Topic {
  match self {
    :subject(_) => :subject
    :year(_) => :year
    :artist(_) => :artist
    :singer(_) => :singer
    :voice(_) => :voice
    :genre(_) => :genre
    :town(_) => :town
    :sleeve(_) => :sleeve
    :pace(_) => :pace
    :sound(_) => :sound
  }
}

// What's true of the recording on this topic.
pub fn fact(recording: Recording, topic: Topic) -> Detail {
  claim result.topic() == topic

  match topic {
    :subject => :subject(recording.subject)
    :year => :year(recording.year)
    :artist => :artist(recording.artist)
    :singer => :singer(recording.singer)
    :voice => :voice(recording.voice)
    :genre => :genre(recording.genre)
    :town => :town(recording.town)
    :sleeve => :sleeve(recording.sleeve)
    :pace => :pace(recording.pace)
    :sound => :sound(recording.sound)
  }
}

pub fn fits(recording: Recording, detail: Detail) -> Bool {
  // A recording fits just one detail on each topic.
  claim result == (fact(recording, detail.topic()) == detail)

  match detail {
    :subject(subject) => recording.subject == subject
    :year(year) => recording.year == year
    :artist(artist) => recording.artist == artist
    :singer(singer) => recording.singer == singer
    :voice(voice) => recording.voice == voice
    :genre(genre) => recording.genre == genre
    :town(town) => recording.town == town
    :sleeve(sleeve) => recording.sleeve == sleeve
    :pace(pace) => recording.pace == pace
    :sound(sound) => recording.sound == sound
  }
}

// How many of the details the recording doesn't fit.
pub fn misses(recording: Recording, details: [Detail]) -> Int {
  details.count(detail => not fits(recording, detail))
}

// The detail as the host would jot it down.
pub fn Detail.note(self, library: Library) -> Text {
  match self {
    :subject(subject) => "about {subject.phrase}"
    :year(year) => "from {year}"
    :artist(artist) => "by {artist.name}"
    :singer(singer) => "{singer.name} sings"
    :voice(voice) => "sung by a {voice.name}"
    :genre(genre) => "{genre.name} music"
    :town(town) => "act from {town.title}"
    :sleeve(sleeve) => "{sleeve.name} sleeve"
    :pace(pace) => "{pace.name} tempo"
    :sound(sound) => "with {sound.name}"
  }
}
