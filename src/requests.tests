import ./discography { invent_library }
import ./fixtures { ada, cover_request, small_library }

// The request for the cover, with these details beside its wrong year.
fn remembered_as(details: [Detail]) -> Request {
  request = cover_request()
  Request { ..request, details: [request.mistake.detail] + details }
}

test "a request is solvable only if no other recording comes as close" {
  library = small_library()
  shared: List<Detail> = [:subject(:lighthouse), :voice(:woman), :sound(:flute)]
  expect is_solvable(library, remembered_as(shared + [:genre(:soul), :pace(:steady)]))

  // The original misses only the genre, so it ties.
  expect not is_solvable(library, remembered_as(shared + [:genre(:soul), :singer(ada)]))

  // The answer misses two.
  expect not is_solvable(library, remembered_as(shared + [:genre(:soul), :pace(:fast)]))
}

test "a library with no such link gives no request" {
  var library = small_library(), rng = random.new(1)
  library.albums.truncate(3)
  expect compose(library, :reissue, true, [], edit rng) is none
}

test "every kind of mistake can be composed, early or late" (seed: u64) {
  var rng = random.new(seed)
  library = invent_library(edit rng)
  for kind in MistakeKind.all {
    for slips_early in [true, false] {
      request = compose(library, kind, slips_early, [], edit rng) else panic("none was found")
      topics = request.details.map(detail => detail.topic())
      expect topics[0] == :subject and Set.of(topics).size == 6
      expect not (topics.has(:singer) and topics.has(:voice))

      is_early = request.details[..3].has(request.mistake.detail)
      expect is_early == (slips_early or request.mistake.detail is :subject(_))

      close = library.recordings_where(
        recording => request.details.count(detail => fits(recording, detail)) >= 5
      )
      expect close == [request.answer]
    }
  }
}
