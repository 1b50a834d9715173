// Judges the entry that the player names as what the caller is thinking of.
import ./details { fits }
import ./entries { Entry, entry_of }
import ./library { Library, RecordingId }
import ./mistakes { are_side_by_side }
import ./requests { Request, is_fair }

// The entry has the caller's wrong detail, and is one of the five things that the help lists.
pub spec fn explains(library: Library, request: Request, entry: Entry) -> Bool {
  answer = library.recordings.get(Int(request.answer)) else return false
  wrong = request.mistake.detail
  match entry {
    :recording(id) => {
      other = library.recordings.get(Int(id)) else return false
      album = library.albums.get(Int(answer.album)) else return false
      is_version = id != request.answer and other.original == answer.original
      fits(other, wrong) and (is_version or are_side_by_side(album.tracks, request.answer, id))
    }
    :artist(id) => {
      band = library.artists.get(Int(id)) else return false
      (wrong == :artist(id) or wrong == :genre(band.genre) or wrong == :town(band.town))
        and id != answer.artist
        and band.lineup.size != 1
        and any stint in band.lineup {
          stint.person == answer.singer and stint.last_year < answer.year
        }
    }
    :person(id) => {
      person = library.people.get(Int(id)) else return false
      band = library.artists.get(Int(answer.artist)) else return false
      (wrong == :singer(id) or wrong == :voice(person.voice))
        and id != answer.singer
        and any stint in band.lineup { stint.person == id and stint.role == :vocals }
    }
    :album(id) => {
      album = library.albums.get(Int(id)) else return false
      (wrong == :artist(album.artist)
          or wrong == :year(album.year)
          or wrong == :sleeve(album.sleeve))
        and album.is_compilation
        and album.tracks.has(request.answer)
    }
  }
}

// Any entry that would explain the mistake is right, even if the caller had another in mind.
pub fn is_right_mixup(library: Library, request: Request, entry: Entry) -> Bool {
  proved require library.is_consistent() and Int(request.answer) < library.recordings.size
  claim result == explains(library, request, entry)

  is_related(library, request.answer, entry)
    and entry.agrees_with(library, request.mistake.detail) == true
}

fn is_related(library: Library, answer: RecordingId, entry: Entry) -> Bool {
  match entry {
    :recording(id) =>
      library.other_versions(answer).has(id) or library.tracks_beside(answer).has(id)
    :artist(id) => library.former_bands(answer).has(id)
    :person(id) => library.other_singers(answer).has(id)
    :album(id) => library.reissues(answer).has(id)
  }
}

// Every request has a right mix-up: the one that the caller really had in mind.
pub proof fn some_mixup_is_right(library: Library, request: Request) {
  require library.is_consistent() and is_fair(library, request)
  claim explains(library, request, entry_of(request.mistake.source))
}
