import ./details { Detail }
import ./fixtures {
  ada, ada_solo, all_entries, beacon, beacon_cover, best_of, boxcar, herons, jalopy, ned,
  small_library,
}
import ./library { AlbumId, Person, PersonId, Stint }
import ./mistakes { Mistake }
import ./shows { Show }

// The right mix-ups, for a caller who has something else in mind altogether.
fn right_ones(
  answer: RecordingId,
  wrong: Detail,
  library: Library = small_library(),
) -> List<Entry> {
  mistake = Mistake { detail: wrong, source: :reissue(AlbumId(0)) }
  request = Request { answer, details: [wrong], mistake }
  all_entries(library).filter(entry => is_right_mixup(library, request, entry))
}

test "each of the five kinds is right, and an entry that only has a ✓ isn't" {
  expect right_ones(beacon_cover, :year(1965)) == [:recording(beacon)]
  expect right_ones(beacon, :singer(ned)) == [:person(ned)]
  expect right_ones(beacon, :pace(:fast)) == [:recording(boxcar)]
  expect right_ones(boxcar, :subject(:lighthouse)) == [:recording(beacon)]
  expect right_ones(beacon, :sleeve(:blue)) == [:album(best_of)]
  expect right_ones(beacon_cover, :artist(herons)) == [:recording(beacon), :artist(herons)]
}

test "an entry can have the wrong detail on a topic that no caller would take from it" {
  expect right_ones(beacon_cover, :genre(:folk)) == [:recording(beacon), :artist(herons)]
  expect right_ones(beacon_cover, :sleeve(:red)) == [:recording(beacon)]
}

test "a compilation has to have the recording, and its order makes no tracks neighbors" {
  expect right_ones(boxcar, :year(1975)).is_empty()
  expect right_ones(beacon, :subject(:car)).is_empty()
  expect right_ones(jalopy, :subject(:lighthouse)).is_empty()
}

test "a track two places away isn't right" {
  var library = small_library()
  library.albums[0].tracks = [beacon, boxcar, jalopy]
  expect right_ones(beacon, :subject(:car), library).is_empty()
  expect right_ones(boxcar, :subject(:car), library) == [:recording(jalopy)]
}

test "neither a band that the singer joined later nor her earlier solo act is right" {
  var library = small_library()
  library.artists[ada_solo].lineup[0].first_year = 1960
  library.artists[ada_solo].lineup[0].last_year = 1963
  expect right_ones(beacon, :genre(:soul), library) == [:recording(beacon_cover)]

  library = small_library()
  library.artists[ada_solo].lineup.push(Stint {
    person: ned,
    role: :bass,
    first_year: 1973,
    last_year: 1975,
  })

  expect right_ones(beacon, :genre(:soul), library) == [:recording(beacon_cover)]
}

test "the band's drummer isn't one of its singers" {
  var library = small_library()
  library.people.push(Person { name: "Gil Moss", voice: :man })
  library.artists[herons].lineup.push(Stint {
    person: PersonId(2),
    role: :drums,
    first_year: 1964,
    last_year: 1972,
  })

  expect right_ones(beacon, :voice(:man), library) == [:person(ned)]
  expect right_ones(jalopy, :voice(:woman), library) == [:person(ada)]
}

test "every call has a right mix-up, which is never the answer" (seed: u64) {
  show = Show(seed)
  library = show.library.value
  for call in show.calls {
    right = all_entries(library).filter(entry => is_right_mixup(library, call.request, entry))
    expect not right.is_empty() and not right.has(:recording(call.request.answer))
  }
}
