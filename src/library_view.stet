// Draws the library: a shelf, an entry with its links, or the choice of a filter.
import extra/term_ui as ui
import extra/tui { Run, Style }
import ./browser { Browser, Page, Row, Shelf }
import ./desk { Desk }
import ./details { fits }
import ./entries { Entry, kind }
import ./library { Library }
import ./palette { accent, bad, good, key_cap, muted, run, strong }

// Returns the row that's now selected.
pub fn library_panel(desk: Desk) -> Size {
  library = desk.library
  browser = desk.browser
  rows = browser.rows(library.value)
  var selected = browser.here.selected
  ui.panel(title(desk), height: :fill, padding: (1, 0), () => {
    heading(desk, rows)
    if desk.mode == :searching or not browser.here.search.is_empty() {
      cursor = if desk.mode == :searching { "_" } else { "" }
      ui.styled_text(
        [run("Name has: ", muted), run(browser.here.search + cursor, accent)],
        wraps: false,
      )
    }

    column_titles(browser.here.page)
    if rows.is_empty() {
      ui.text("Nothing fits all of that. Try taking something away.", style: muted)
    }

    // Each page has a list of its own, so that it doesn't inherit another's scroll position.
    name = "{browser.history.size} {browser.here.page}"
    selected = ui.list(name, rows.size, selected, at => { list_row(desk, rows[at]) })
  })

  selected
}

fn title(desk: Desk) -> Text {
  match desk.browser.here.page {
    :shelf(_) => "Library"
    :entry(entry) => {
      aside = if desk.is_crossed_off(entry) { " (crossed off)" } else { "" }
      "{kind(entry)}: {entry.title(desk.library.value)}{aside}"
    }
    :topics => "Filter"
    :values(topic) => "Filter by {topic.name}"
  }
}

fn heading(desk: Desk, rows: [Row]) {
  library = desk.library.value
  browser = desk.browser
  match browser.here.page {
    :shelf(current) => {
      var tabs = shelf_tabs(current, rows.size)
      if current == :suspects {
        crossed = rows.count(row => row is :link(link) and desk.is_crossed_off(link.entry))
        tabs.push(run("{crossed} crossed off"))
      }

      ui.styled_text(tabs, wraps: false)
      filter_line(library, browser)
    }
    :entry(entry) => ui.row(gap: 1, () => {
      ui.styled_text(marks(desk, entry), wraps: false, width: :fixed(6))
      ui.text(entry.description(library), width: :fill)
    })
    :topics | :values(_) => filter_line(library, browser)
  }
}

fn shelf_tabs(current: Shelf, row_count: Size) -> List<Run> {
  var runs = List<Run>()
  for shelf in Shelf.all {
    runs.push(
      if shelf == current {
        run("{shelf.title} ({row_count})", key_cap)
      } else {
        run(shelf.title, muted)
      }
    )
    runs.push(run("   "))
  }

  runs
}

fn filter_line(library: Library, browser: Browser) {
  notes = browser.filters.map(filter => filter.note(library))
  chosen = if notes.is_empty() { run("none", muted) } else { run(notes.join(" + "), accent) }
  is_ignored = browser.here.page == :shelf(:suspects) and not notes.is_empty()
  aside = run(if is_ignored { " (not applied here)" } else { "" }, muted)
  ui.styled_text([run("Filters: ", muted), chosen, aside])
}

fn list_row(desk: Desk, row: Row) {
  library = desk.library.value
  ui.row(gap: 1, () => match row {
    :link(link) => {
      name = if desk.is_crossed_off(link.entry) {
        run("⊘ {link.entry.title(library)}", Style { strike: true })
      } else {
        run(link.entry.title(library), strong)
      }

      columns(
        desk.browser.here.page,
        marks(desk, link.entry),
        link.relation,
        name,
        run(link.years),
        run(link.entry.summary(library)),
      )
    }
    :topic(topic) => ui.label("by {topic.name}", width: :fill)
    :value(_, count) | :any_value(_, count) => {
      ui.label(row.name(library), width: :fixed(32))
      ui.label(count.with_noun("recording", "recordings"), style: muted, width: :fill)
    }
  })
}

fn column_titles(page: Page) {
  if page is :topics | :values(_) { return ui.separator() }
  ui.row(gap: 1, () => {
    columns(
      page,
      [run("123456", muted)],
      "Link",
      run("Name", muted),
      run("Year", muted),
      run("Notes", muted),
    )
  })
}

fn columns(page: Page, marks: [Run], relation: Str, name: Run, years: Run, summary: Run) {
  ui.styled_text(marks, wraps: false, width: :fixed(6))
  if page is :entry(_) { ui.label(relation, style: muted, width: :fixed(9)) }
  has_only_recordings = page is :shelf(:recordings | :suspects)
  ui.styled_text([name], wraps: false, width: :fixed(if has_only_recordings { 21 } else { 25 }))
  ui.styled_text([years], wraps: false, width: :fixed(if has_only_recordings { 4 } else { 7 }))
  ui.styled_text([summary], wraps: false, width: :fill)
}

// One mark for each of the caller's details. A detail that hasn't been heard gets no verdict.
fn marks(desk: Desk, entry: Entry) -> List<Run> {
  claim result.size == desk.notes.size
  claim every slot, note in desk.notes {
    if note is none { result[slot].text == " " }
  }

  claim every slot, note in desk.notes {
    if note is some(detail) and entry is :recording(id) {
      result[slot].text == if fits(desk.library.recordings[id], detail) { "✓" } else { "✗" }
    }
  }

  claim every slot, note in desk.notes {
    if note is some(detail) and entry.agrees_with(desk.library.value, detail) returns agrees {
      (result[slot].text == "✓") == (agrees == true)
    }
  }

  desk.notes.map(note => {
    detail = note else return run(" ")
    match entry.agrees_with(desk.library.value, detail) {
      some(true) => run("✓", good)
      some(false) => run("✗", bad)
      none => run("·", muted)
    }
  })
}
