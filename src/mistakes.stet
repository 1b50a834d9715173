// The believable mistakes: each takes one detail from something that the recording is linked to.
import ./details { Detail, Topic, fact, fits }
import ./library { AlbumId, ArtistId, Library, PersonId, RecordingId }

pub type MistakeKind = other_version | former_band | other_singer | track_beside | reissue

// Where a wrong detail came from.
pub type Source =
  | other_version(RecordingId)  // a cover of the song, or its original
  | former_band(ArtistId)       // a band that the singer had left
  | other_singer(PersonId)      // who fronted the same band in other years
  | track_beside(RecordingId)   // the track just before or after it on its first album
  | reissue(AlbumId)            // a compilation that has it

pub data Mistake { detail: Detail, source: Source }

// Says that the source is to this recording what the help says it is, and that it has the detail.
pub spec fn comes_from_link(library: Library, id: RecordingId, mistake: Mistake) -> Bool {
  recording = library.recordings.get(Int(id)) else return false
  match mistake.source {
    :other_version(version) => {
      other = library.recordings.get(Int(version)) else return false
      version != id and other.original == recording.original and fits(other, mistake.detail)
    }
    :former_band(band) => {
      artist = library.artists.get(Int(band)) else return false
      mistake.detail == :artist(band)
        and band != recording.artist
        and artist.lineup.size > 1
        and artist.lineup.any(
          stint => stint.person == recording.singer and stint.last_year < recording.year
        )
    }
    :other_singer(singer) => {
      artist = library.artists.get(Int(recording.artist)) else return false
      person = library.people.get(Int(singer)) else return false
      singer != recording.singer
        and artist.lineup.any(stint => stint.person == singer and stint.role == :vocals)
        and (mistake.detail == :singer(singer) or mistake.detail == :voice(person.voice))
    }
    :track_beside(track) => {
      other = library.recordings.get(Int(track)) else return false
      album = library.albums.get(Int(recording.album)) else return false
      are_side_by_side(album.tracks, id, track) and fits(other, mistake.detail)
    }
    :reissue(compilation) => {
      album = library.albums.get(Int(compilation)) else return false
      album.is_compilation
        and album.tracks.has(id)
        and (mistake.detail == :year(album.year) or mistake.detail == :sleeve(album.sleeve))
    }
  }
}

pub spec fn are_side_by_side(tracks: [RecordingId], one: RecordingId, other: RecordingId) -> Bool {
  any at in 1..tracks.size {
    (tracks[at - 1] == one and tracks[at] == other)
      or (tracks[at - 1] == other and tracks[at] == one)
  }
}

// Every mistake of this kind that a caller could make about the recording. There may be none.
pub fn possible_mistakes(library: Library, id: RecordingId, kind: MistakeKind) -> List<Mistake> {
  claim every mistake in result { comes_from_link(library, id, mistake) }
  claim every mistake in result { not fits(library.recordings[id], mistake.detail) }

  recording = library.recordings[id]
  borrowed = match kind {
    :other_version => from_other_versions(library, id)
    :former_band => from_former_bands(library, id)
    :other_singer => from_other_singers(library, id)
    :track_beside => from_tracks_beside(library, id)
    :reissue => from_reissues(library, id)
  }

  // A borrowed detail that happens to be true isn't a mistake.
  borrowed.filter(mistake => not fits(recording, mistake.detail))
}

fn from_other_versions(library: Library, id: RecordingId) -> List<Mistake> {
  claim every mistake in result { comes_from_link(library, id, mistake) }

  var found = List<Mistake>()
  for version in library.other_versions(id) {
    other = library.recordings[version]
    for topic in [Topic.year, Topic.artist, Topic.singer, Topic.voice, Topic.genre, Topic.sound] {
      found.push(Mistake { detail: fact(other, topic), source: :other_version(version) })
    }
  }

  found
}

fn from_former_bands(library: Library, id: RecordingId) -> List<Mistake> {
  claim every mistake in result { comes_from_link(library, id, mistake) }

  library.former_bands(id)
    .map(band => Mistake { detail: :artist(band), source: :former_band(band) })
}

fn from_other_singers(library: Library, id: RecordingId) -> List<Mistake> {
  claim every mistake in result { comes_from_link(library, id, mistake) }

  var found = List<Mistake>()
  for singer in library.other_singers(id) {
    found.push(Mistake { detail: :singer(singer), source: :other_singer(singer) })
    found.push(Mistake { detail: :voice(singer.voice), source: :other_singer(singer) })
  }

  found
}

fn from_tracks_beside(library: Library, id: RecordingId) -> List<Mistake> {
  claim every mistake in result { comes_from_link(library, id, mistake) }

  var found = List<Mistake>()
  for track in library.tracks_beside(id) {
    other = library.recordings[track]
    for topic in [Topic.subject, Topic.sound] {
      found.push(Mistake { detail: fact(other, topic), source: :track_beside(track) })
    }
  }

  found
}

fn from_reissues(library: Library, id: RecordingId) -> List<Mistake> {
  claim if Int(id) < library.recordings.size {
    every mistake in result { comes_from_link(library, id, mistake) }
  }

  var found = List<Mistake>()
  for album in library.reissues(id) {
    found.push(Mistake { detail: :year(album.year), source: :reissue(album) })
    found.push(Mistake { detail: :sleeve(album.sleeve), source: :reissue(album) })
  }

  found
}
