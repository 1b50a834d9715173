// Where the player is in the library, how they got there, and which filters are on. It's given the
// library and what's been heard, so nothing here can cost goodwill or give an answer away.
import ./details { Detail, Topic, fact, fits, misses }
import ./entries { Entry, Link, link_to }
import ./library { Library, RecordingId }

pub table Shelf | title: Str {
  recordings    | "Recordings"
  artists       | "Artists"
  albums        | "Albums"
  singers       | "Singers"
  suspects      | "Suspects"
}

// `topics` and `values` are the two steps of choosing a filter.
pub type Page = shelf(Shelf) | entry(Entry) | topics | values(Topic)

// `any_value` takes a topic's filter off. Like a `value`, it has the number of recordings that
// choosing it would leave.
pub type Row = link(Link) | topic(Topic) | value(Detail, Int) | any_value(Topic, Int)

pub data Visit { page: Page, selected: Size = 0, search: Text = "" }

// A page to go back to, with the suspect that was selected, whose row may have moved by then.
pub data Bookmark { visit: Visit, suspect: RecordingId? }

pub type Browser {
  pub readonly here: Visit = Visit { page: :shelf(:recordings) },
  pub readonly history: List<Bookmark> = [],
  pub readonly shelf: Shelf = :recordings,
  pub readonly filters: List<Detail> = [],
  // The caller's details that have been heard, which decide who the suspects are.
  pub readonly heard: List<Detail>,
}
  // There's one filter on each topic at most, since no recording fits two.
  claim every one in @filters {
    every other in @filters { one == other or one.topic() != other.topic() }
  }

spec fn fits_all(library: Library, id: RecordingId, filters: [Detail]) -> Bool {
  recording = library.recordings.get(Int(id)) else return false
  every filter in filters { fits(recording, filter) }
}

spec fn is_suspect(library: Library, id: RecordingId, heard: [Detail]) -> Bool {
  recording = library.recordings.get(Int(id)) else return false
  heard.count(detail => not fits(recording, detail)) <= 1
}

pub spec fn lists(rows: [Row], entry: Entry) -> Bool {
  any row in rows { row is :link(link) and link.entry == entry }
}

spec fn selects(visit: Visit, rows: [Row], id: RecordingId) -> Bool {
  rows.get(visit.selected) is some(:link(link)) and link.entry == :recording(id)
}

pub fn Browser.new(take heard: List<Detail> = []) -> Browser { Browser { heard } }

pub fn Row.name(self, library: Library) -> Text {
  match self {
    :link(link) => link.entry.title(library)
    :topic(topic) => topic.name
    :value(detail, _) => detail.note(library)
    :any_value(topic, _) => "any {topic.name}"
  }
}

// What a search looks for in a name that's in lowercase. The library's names are all ASCII.
pub fn sought(search: Str) -> Text {
  // A search with nothing else to forgive is only put in lowercase.
  claim if search.is_ascii() and not search.starts_with(" ") and not search.ends_with(" ") {
    result == search.lower_ascii()
  }

  plain = search.replace("‘", "'").replace("’", "'").replace("\u{a0}", " ")
  plain.trim_chars(" ").lower_ascii()
}

pub fn Browser.rows(self, library: Library) -> List<Row> {
  // An entry's page lists all of its links, unless the player is searching it.
  claim if @here.page is :entry(entry) and @here.search == "" {
    result == entry.links(library).map(link => Row.link(link))
  }

  // The shelf has just the recordings that fit every filter and have the search in their title.
  claim if @here.page == :shelf(:recordings) {
    every id: RecordingId, recording in library.recordings {
      lists(result, :recording(id))
        == (fits_all(library, id, @filters)
          and recording.title.lower_ascii().contains(sought(@here.search)))
    }
  }

  // Whatever the filters, the suspects are just the recordings that miss at most one heard detail.
  claim if @here.page == :shelf(:suspects) {
    every id: RecordingId, recording in library.recordings {
      lists(result, :recording(id))
        == (is_suspect(library, id, @heard)
          and recording.title.lower_ascii().contains(sought(@here.search)))
    }
  }

  rows: List<Row> = match @here.page {
    :shelf(shelf) =>
      shelved(library, shelf, @filters, @heard).map(entry => Row.link(link_to(library, "", entry)))
    :entry(entry) => entry.links(library).map(link => Row.link(link))
    :topics => Topic.all.map(topic => Row.topic(topic))
    :values(topic) => values(library, topic, @filters)
  }

  search = sought(@here.search)
  rows.filter(row => row.name(library).lower_ascii().contains(search))
}

// The recordings that pass the filters, or else their artists, albums or singers, by name. Only the
// suspects ignore the filters.
fn shelved(library: Library, shelf: Shelf, filters: [Detail], heard: [Detail]) -> List<Entry> {
  claim if shelf == :recordings {
    every id: RecordingId { result.has(:recording(id)) == fits_all(library, id, filters) }
  }

  claim if shelf == :suspects {
    every id: RecordingId { result.has(:recording(id)) == is_suspect(library, id, heard) }
  }

  passing = library.recordings_where(recording => misses(recording, filters) == 0)
  found: List<Entry> = match shelf {
    :recordings => passing.map(id => Entry.recording(id))
    :artists => passing.map(id => Entry.artist(id.artist))
    :singers => passing.map(id => Entry.person(id.singer))
    :albums => library
      .albums_where(album => album.tracks.any(id => passing.has(id)))
      .map(id => Entry.album(id))
    :suspects => return suspects(library, heard).map(id => Entry.recording(id))
  }

  Set.of(found).keys().sorted_by(entry => entry.title(library))
}

// The recordings that miss no heard detail, and then those that miss one, each by title.
fn suspects(library: Library, heard: [Detail]) -> List<RecordingId> {
  claim every id: RecordingId { result.has(id) == is_suspect(library, id, heard) }

  library
    .recordings_where(recording => misses(recording, heard) <= 1)
    .sorted_by(id => (misses(library.recordings[id], heard), id.title[..]))
}

// The values on a topic that some recording has, among those that pass the other filters. If the
// topic has a filter on, a row that takes it off comes first.
fn values(library: Library, topic: Topic, filters: [Detail]) -> List<Row> {
  others = filters.filter(filter => filter.topic() != topic)
  var counts = Map<Detail, Int>()
  for recording in library.recordings {
    if misses(recording, others) == 0 { counts.increment(fact(recording, topic)) }
  }

  var rows = counts.map((detail, count) => Row.value(detail, count))
  rows.sort_by(row => row.name(library))
  if others.size < filters.size { rows.insert(0, :any_value(topic, counts.values().sum())) }
  rows
}

pub fn Browser.selected_row(self, library: Library) -> Row? { @rows(library).get(@here.selected) }

// The recording that's selected, or else the one whose entry is open.
pub fn Browser.recording_in_hand(self, library: Library) -> RecordingId? {
  // It's never any other, however the player came to this page.
  claim if result is some(id) {
    selects(@here, @rows(library), id) or @here.page == :entry(:recording(id))
  }

  // A selected recording always wins, and there's always one on a recording's page.
  claim if @rows(library) returns rows {
    every id: RecordingId {
      if selects(@here, rows, id) { result == id }
    }
  }

  claim if @here.page is :entry(:recording(_)) { result is not none }

  if @selected_row(library) is some(:link(Link { entry: :recording(id), .. })) { return id }
  if @here.page is :entry(:recording(id)) { id } else { none }
}

pub fn Browser.select(edit self, row: Size) { @here.selected = row }

fn Browser.selected_suspect(self, library: Library) -> RecordingId? {
  if @here.page == :shelf(:suspects) { @recording_in_hand(library) } else { none }
}

// Selects the suspect wherever it now is, or else the first row. No other page's rows move.
fn Browser.reselect(edit self, library: Library, suspect: RecordingId?) {
  id = suspect else return
  @here.selected =
    @rows(library).find_where(row => row is :link(link) and link.entry == :recording(id)) else 0
}

pub fn Browser.hear(edit self, library: Library, take heard: List<Detail>) {
  suspect = @selected_suspect(library)
  @heard = heard
  @reselect(library, suspect)
}

pub fn Browser.search_for(edit self, take search: Text) {
  @here = Visit { page: @here.page, search }
}

pub fn Browser.open(edit self, library: Library, page: Page) {
  suspect = @selected_suspect(library)
  @history.push(Bookmark { visit: replace(edit @here, Visit { page }), suspect })
}

pub fn Browser.follow(edit self, library: Library) {
  claim if (old self).selected_row(library) is some(:link(link)) {
    @here.page == :entry(link.entry) and @here.search == ""
  }

  row = @selected_row(library) else return
  match row {
    :link(link) => @open(library, :entry(link.entry))
    :topic(topic) => @open(library, :values(topic))
    :value(detail, _) => @set_filter(detail)
    :any_value(topic, _) => @drop_filter(topic)
  }
}

// Drops the search if there is one, or else returns to the page before.
pub fn Browser.go_back(edit self, library: Library) {
  if not @here.search.is_empty() { return @search_for("") }
  bookmark = @history.pop() else return
  @here = bookmark.visit
  @reselect(library, bookmark.suspect)
}

pub fn Browser.open_shelf(edit self, shelf: Shelf) {
  @shelf = shelf
  @here = Visit { page: :shelf(shelf) }
  @history.clear()
}

// Turns a filter on or off, and shows the result.
pub fn Browser.toggle_filter(edit self, detail: Detail) {
  claim @filters.has(detail) == not (old @filters).has(detail)
  claim every other: Detail {
    if other.topic() != detail.topic() { @filters.has(other) == (old @filters).has(other) }
  }

  if @filters.has(detail) { @drop_filter(detail.topic()) } else { @set_filter(detail) }
}

fn Browser.set_filter(edit self, detail: Detail) {
  @drop_filter(detail.topic())
  @filters.push(detail)
}

fn Browser.drop_filter(edit self, topic: Topic) {
  @filters.retain(filter => filter.topic() != topic)
  @show_filtered()
}

pub fn Browser.clear_filters(edit self) {
  claim @filters.is_empty()

  @filters.clear()
  @show_filtered()
}

// A change of filters wouldn't show among the suspects.
fn Browser.show_filtered(edit self) {
  @open_shelf(if @shelf == :suspects { :recordings } else { @shelf })
}
