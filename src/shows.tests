import ./details { fits }
import ./mistakes { Source }

fn requests_of(show: Show) -> List<Request> { show.calls.map(call => call.request) }

test "the same seed gives the same show, and the next seed gives another" (seed: u64) {
  expect Show(seed) == Show(seed)
  expect requests_of(Show(seed)) != requests_of(Show(seed +% 1))
}

test "each caller wants a different song, which alone fits all but one detail" (seed: u64) {
  show = Show(seed)
  requests = requests_of(show)
  expect Set.of(requests.map(request => show.library.recordings[request.answer].title)).size == 8
  for request in requests {
    fitted =
      show.library.recordings.map(card => request.details.count(detail => fits(card, detail)))
    expect fitted[Int(request.answer)] == 5 and fitted.count(count => count >= 5) == 1
  }
}

table kind_of(source: Source) -> MistakeKind {
  :other_version(_) => :other_version
  :former_band(_)   => :former_band
  :other_singer(_)  => :other_singer
  :track_beside(_)  => :track_beside
  :reissue(_)       => :reissue
}

test "a show opens with two versions confused, and then has every kind of mistake" (seed: u64) {
  requests = requests_of(Show(seed))
  first = requests[0]
  expect first.mistake.source is :other_version(_) and first.details[..3].has(first.mistake.detail)
  expect Set.of(requests[1..].map(request => kind_of(request.mistake.source)))
    == Set.of(MistakeKind.all)
  for request in requests { expect request.mistake.detail is not :pace(_) | :town(_) }
}

test "each caller opens with a subject of their own, and with 4 to 30 suspects" (seed: u64) {
  show = Show(seed)
  requests = requests_of(show)
  expect Set.of(requests.map(request => request.details[0])).size == 8
  expect Set.of(requests.map(request => show.library.recordings[request.answer].subject)).size == 8
  for request in requests {
    opening = request.details[..3]
    suspects =
      show.library.recordings.count(card => opening.count(detail => fits(card, detail)) >= 2)
    expect opening[0] is :subject(_) and 4 <= suspects <= 30
  }
}

test "a seed's first library is enough for a whole show" (seed: u64) {
  var rng = random.new(seed)
  library = invent_library(edit rng)
  expect line_up_callers(library, edit rng) is not none
}

test "a caller can't be skipped, and the last has nobody after them" {
  var show = Show(1)
  show.take_next_call()
  expect show.current == 0
  for _ in 0..20 {
    show.make(:let_go)
    show.take_next_call()
  }

  expect show.current == 7 and show.listeners() == 200
}

test "the tally adds up every call" {
  var show = Show(1)
  expect show.listeners() == 1000
  for turn in 0..caller_count {
    if turn == 1 { show.make(:ask(3)) }
    if turn == 2 { show.make(:play(show.calls[0].request.answer)) }
    if turn == 3 { show.make(:let_go) }
    show.make(:play(show.call().request.answer))
    show.take_next_call()
  }

  expect show.listeners() == 1000 + 5 * 1000 + 800 + 600 - 100
}

// If this changes, seeds that players have passed on no longer give the shows that they did.
test "seed 1 gives the show that it always has" {
  show = Show(1)
  expect show.calls.map(call => show.library.recordings[call.request.answer].title) == [
    "Canary Blues", "Hotline Serenade", "Midnight Southpaw", "One More Rosebud", "Nobody's Icicle",
    "One More Jackpot", "One More Ghost", "Hey, Tightrope!",
  ]
}

test "naming what each caller had in mind makes a perfect show" (seed: u64) {
  var show = Show(seed)
  for _ in 0..caller_count {
    request = copy show.call().request
    named: Entry = match request.mistake.source {
      :other_version(id) | :track_beside(id) => :recording(id)
      :former_band(id) => :artist(id)
      :other_singer(id) => :person(id)
      :reissue(id) => :album(id)
    }

    show.make(:play(request.answer), named)
    show.take_next_call()
  }

  expect show.listeners() == 10_600 and best_tally == 10_600
}
