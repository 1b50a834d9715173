// The whole screen, from the station's name at the top to the keys at the bottom.
import extra/term_ui as ui
import extra/tui { Run }
import ./app { App }
import ./library_view { library_panel }
import ./palette { accent, bad, key_cap, muted, run }

pub fn draw(edit app: App) {
  ui.intercept_keys(event => event is :key(key, :plain) and app.press(key))
  if app.mode == :quitting { return ui.quit() }

  header(app)
  library_panel(edit app)
  ui.styled_text(key_line(app), wraps: false)
}

fn header(app: App) {
  ui.row(padding: (1, 0), () => {
    ui.styled_text([run("● ON AIR  ", bad), run("The Request Line", accent)], wraps: false)
    ui.spacer()
    ui.label("seed {app.show.seed}", style: muted)
  })
}

fn key_line(app: App) -> List<Run> {
  if app.mode == :searching {
    return keys([("Enter", "keep the search"), ("Esc", "drop it")])
  }

  keys([
    ("Enter", "open"),
    ("Esc", "back"),
    ("Tab", "shelf"),
    ("f", "filter"),
    ("/", "find"),
    ("q", "quit"),
  ])
}

fn keys(pairs: [(Str, Str)]) -> List<Run> {
  pairs.flat_map(((key, action)) => [run(" {key}", key_cap), run(" {action} ")])
}
