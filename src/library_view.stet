// Draws the library: a shelf, an entry with its links, or the choice of a filter.
import extra/term_ui as ui
import extra/tui { Run }
import ./app { App }
import ./browser { Browser, Page, Row, Shelf }
import ./entries { Entry }
import ./library { Library }
import ./palette { accent, key_cap, muted, run, strong }

pub fn library_panel(edit app: App) {
  library = app.show.library
  browser = app.browser
  rows = browser.rows(library.value)
  ui.panel(title(library.value, browser.here.page), height: :fill, padding: (1, 0), () => {
    heading(library.value, browser, rows.size)
    if app.mode == :searching or not browser.here.search.is_empty() {
      cursor = if app.mode == :searching { "_" } else { "" }
      ui.styled_text(
        [run("Name has: ", muted), run(browser.here.search + cursor, accent)],
        wraps: false,
      )
    }

    ui.separator()
    if rows.is_empty() {
      ui.text("Nothing fits all of that. Try taking something away.", style: muted)
    }

    // Each page has a list of its own, so that it doesn't inherit another's scroll position.
    name = "{browser.history.size} {browser.here.page}"
    selected = ui.list(name, rows.size, browser.here.selected, at => {
      list_row(library.value, browser.here.page, rows[at])
    })

    app.select(selected)
  })
}

fn title(library: Library, page: Page) -> Text {
  match page {
    :shelf(_) => "Library"
    :entry(entry) => "{kind(entry)}: {entry.title(library)}"
    :topics => "Filter"
    :values(topic) => "Filter by {topic.name}"
  }
}

table kind(entry: Entry) -> Str {
  :recording(_) => "Recording"
  :artist(_)    => "Artist"
  :album(_)     => "Album"
  :person(_)    => "Musician"
}

fn heading(library: Library, browser: Browser, row_count: Size) {
  match browser.here.page {
    :shelf(current) => {
      ui.styled_text(shelf_tabs(current, row_count), wraps: false)
      filter_line(library, browser)
    }
    :entry(entry) =>
      ui.text(entry.facts(library).map(fact => fact.note(library)).join(" · "), style: strong)
    :topics | :values(_) => filter_line(library, browser)
  }
}

fn shelf_tabs(current: Shelf, row_count: Size) -> List<Run> {
  var runs = List<Run>()
  for shelf in Shelf.all {
    runs.push(
      if shelf == current {
        run("{shelf.title} ({row_count})", key_cap)
      } else {
        run(shelf.title, muted)
      }
    )
    runs.push(run("   "))
  }

  runs
}

fn filter_line(library: Library, browser: Browser) {
  notes = browser.filters.map(filter => filter.note(library))
  chosen = if notes.is_empty() { run("none", muted) } else { run(notes.join(" + "), accent) }
  ui.styled_text([run("Filters: ", muted), chosen])
}

fn list_row(library: Library, page: Page, row: Row) {
  ui.row(gap: 1, () => match row {
    :link(link) => {
      if page is :entry(_) { ui.label(link.relation, style: muted, width: :fixed(9)) }
      ui.label(link.entry.title(library), style: strong, width: :fixed(22))
      ui.label(link.years, width: :fixed(if page == :shelf(:recordings) { 4 } else { 7 }))
      ui.label(link.entry.summary(library), width: :fill)
    }
    :topic(topic) => ui.label("by {topic.name}", width: :fill)
    :value(detail, count) => {
      ui.label(detail.note(library), width: :fixed(32))
      ui.label(count.with_noun("recording", "recordings"), style: muted, width: :fill)
    }
  })
}
