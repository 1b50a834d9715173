import random
import ./discography { invent_library }
import ./library { AlbumId, Recording }
import ./fixtures { beacon, beacon_cover, small_library }

fn names(browser: Browser) -> List<Text> {
  library = small_library()
  browser.rows(library).map(row => row.name(library))
}

test "recordings are listed by title, with each cover after its original" {
  var browser = Browser()
  expect names(browser) == ["Beacon Blues", "Beacon Blues", "Blue Boxcar", "Oh, Jalopy"]
  expect browser.recording_in_hand(small_library()) == beacon
  browser.select(1)
  expect browser.recording_in_hand(small_library()) == beacon_cover
}

test "filters combine, replace one on the same topic, and come off again" {
  var browser = Browser()
  browser.toggle_filter(:voice(:woman))
  browser.toggle_filter(:year(1970))
  expect names(browser).is_empty() and browser.recording_in_hand(small_library()) is none
  browser.follow(small_library())
  browser.toggle_filter(:year(1965))
  expect names(browser) == ["Beacon Blues", "Blue Boxcar"]
  browser.toggle_filter(:year(1965))
  expect names(browser).size == 3
  browser.clear_filters()
  expect names(browser).size == 4
}

test "the other shelves have what's behind the recordings that pass" {
  var browser = Browser()
  browser.toggle_filter(:voice(:man))
  browser.open_shelf(:artists)
  expect names(browser) == ["The Tin Herons"]
  browser.open_shelf(:albums)
  expect names(browser) == ["Best of Tin Herons", "Open Water"]
  browser.open_shelf(:singers)
  expect names(browser) == ["Ned Pike"]
}

test "any value can be chosen as a filter, and each says how many it would leave" {
  library = small_library()
  var browser = Browser()
  browser.toggle_filter(:voice(:woman))
  browser.open(library, :values(:year))
  expect browser.rows(library) == [:value(:year(1965), 2), :value(:year(1974), 1)]
  browser.select(1)
  browser.follow(library)
  expect browser.here.page == :shelf(:recordings) and names(browser) == ["Beacon Blues"]
}

test "going back retraces links, and restores the selection and the search" {
  library = small_library()
  var browser = Browser()
  browser.search_for("BEACON")
  browser.select(1)
  start = browser.here
  browser.follow(library)
  expect browser.here.page == :entry(:recording(beacon_cover))
  browser.follow(library)
  browser.go_back(library)
  browser.go_back(library)
  expect browser.here == start and names(browser).size == 2
  for _ in 0..2 { browser.go_back(library) }

  expect names(browser).size == 4
}

test "on a recording's entry, a selected cover is in hand instead of it" {
  library = small_library()
  var browser = Browser()
  browser.open(library, :entry(:recording(beacon)))
  expect browser.recording_in_hand(library) == beacon
  browser.select(4)
  expect browser.recording_in_hand(library) == beacon_cover
}

fn model_misses(recording: Recording, heard: [Detail]) -> Int {
  heard.count(detail => fact(recording, detail.topic()) != detail)
}

// What a shelf should have, worked out one recording at a time.
fn model_shelf(
  library: Library,
  shelf: Shelf,
  filters: [Detail],
  heard: [Detail] = [],
) -> Set<Entry> {
  var entries = Set<Entry>()
  for id: RecordingId, recording in library.recordings {
    is_filtered_out = filters.any(filter => fact(recording, filter.topic()) != filter)
    if is_filtered_out and shelf != :suspects { continue }
    match shelf {
      :suspects => if model_misses(recording, heard) <= 1 { entries.add(:recording(id)) }
      :recordings => entries.add(:recording(id))
      :artists => entries.add(:artist(recording.artist))
      :singers => entries.add(:person(recording.singer))
      :albums => for album: AlbumId, _ in library.albums {
        if album.tracks.has(id) { entries.add(:album(album)) }
      }
    }
  }

  entries
}

test "every shelf and every count agrees with a plain search" (
  seed: u64,
  topics: [Topic; 3],
  counted: Topic,
) {
  set_time_limit(120s)
  var rng = random.new(seed), browser = Browser()
  library = invent_library(edit rng)

  // The filters are all one recording's, so that something passes them.
  sample = library.recordings[rng.below(library.recordings.size)]
  wanted = library.recordings[rng.below(library.recordings.size)]
  browser.hear(library, topics.map(topic => fact(wanted, topic)))
  for topic in topics {
    browser.toggle_filter(fact(sample, topic))
    for shelf in Shelf.all {
      browser.open_shelf(shelf)
      listed = browser.rows(library)
        .filter_map(row => if row is :link(link) { some(link.entry) } else { none })
      expected = model_shelf(library, shelf, browser.filters, browser.heard)
      expect Set.of(listed) == expected and listed.size == expected.size
    }
  }

  browser.open(library, :values(counted))
  others = browser.filters.filter(filter => filter.topic() != counted)
  var total = 0, rows = browser.rows(library)
  if browser.filters.any(filter => filter.topic() == counted) {
    expect rows.remove(0) == :any_value(counted, model_shelf(library, :recordings, others).size)
  }

  for row in rows {
    :value(detail, count) = row else panic("this page has only values")
    expect count == model_shelf(library, :recordings, others + [detail]).size
    total += count
  }

  expect total == model_shelf(library, :recordings, others).size
}

// The filters are from different recordings, so often nothing passes them all.
test "each row of a filter's page leaves what it says, and one takes just that filter off" (
  seed: u64,
  topics: [Topic; 3],
) {
  set_time_limit(120s)
  var rng = random.new(seed), browser = Browser()
  library = invent_library(edit rng)
  for topic in topics {
    browser.toggle_filter(fact(library.recordings[rng.below(library.recordings.size)], topic))
  }

  for filter in browser.filters {
    var page = copy browser, can_come_off = false
    page.open(library, :values(filter.topic()))
    for at, row in page.rows(library) {
      count = match row {
        :value(_, promised) | :any_value(_, promised) => promised
        else => panic("this page has only values")
      }

      var chosen = copy page
      chosen.select(at)
      chosen.follow(library)
      expect model_shelf(library, :recordings, chosen.filters).size == count
      if chosen.filters == browser.filters.filter(other => other != filter) { can_come_off = true }
    }

    expect can_come_off
  }
}

test "suspects that miss nothing come first, and otherwise they're in the order of the recordings" (
  seed: u64,
  topics: [Topic; 3],
) {
  set_time_limit(120s)
  var rng = random.new(seed)
  library = invent_library(edit rng)
  wanted = library.recordings[rng.below(library.recordings.size)]
  var browser = Browser(topics.map(topic => fact(wanted, topic))), expected = List<Row>()
  for missed in [0, 1] {
    for row in browser.rows(library) {
      :link(Link { entry: :recording(id), .. }) = row else panic("this shelf has only recordings")
      if model_misses(library.recordings[id], browser.heard) == missed { expected.push(row) }
    }
  }

  browser.open_shelf(:suspects)
  expect browser.rows(library) == expected
}
