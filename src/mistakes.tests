import ./fixtures {
  ada, ada_solo, beacon, beacon_cover, boxcar, herons, jalopy, ned, small_library,
}

fn wrong_details(id: RecordingId, kind: MistakeKind) -> List<Detail> {
  possible_mistakes(small_library(), id, kind).map(mistake => mistake.detail)
}

test "a cover and its original lend each other the details in which they differ" {
  expect wrong_details(beacon_cover, :other_version)
    == [:year(1965), :artist(herons), :genre(:folk)]
  expect wrong_details(beacon, :other_version) == [:year(1974), :artist(ada_solo), :genre(:soul)]
  expect wrong_details(jalopy, :other_version).is_empty()
}

test "a singer is confused with her former band, and not with a later act" {
  expect wrong_details(beacon_cover, :former_band) == [:artist(herons)]
  expect wrong_details(beacon, :former_band).is_empty()
}

test "a band's singers are confused with each other" {
  expect wrong_details(beacon, :other_singer) == [:singer(ned), :voice(:man)]
  expect wrong_details(jalopy, :other_singer) == [:singer(ada), :voice(:woman)]
  expect wrong_details(beacon_cover, :other_singer).is_empty()
}

test "neighboring tracks run together, but only on one album" {
  expect wrong_details(boxcar, :track_beside) == [:subject(:lighthouse), :sound(:flute)]
  expect wrong_details(jalopy, :track_beside).is_empty()
}

test "the track beside it is the one on the album's own list, and none further off" {
  var library = small_library()
  library.albums[0].tracks = [jalopy, boxcar, beacon, beacon_cover]
  var sources = possible_mistakes(library, boxcar, :track_beside).map(mistake => mistake.source)
  sources.dedup()
  expect sources == [:track_beside(jalopy), :track_beside(beacon)]
}

test "a singer's earlier solo act isn't her former band" {
  var library = small_library()
  library.artists[ada_solo].lineup[0].first_year = 1960
  library.artists[ada_solo].lineup[0].last_year = 1963
  expect possible_mistakes(library, beacon, :former_band).is_empty()
}

test "a compilation lends its year, and its sleeve if that's different" {
  expect wrong_details(beacon, :reissue) == [:year(1975), :sleeve(:blue)]
  expect wrong_details(jalopy, :reissue) == [:year(1975)]
  expect wrong_details(boxcar, :reissue).is_empty()
}
