// The whole screen, from the station's name at the top to the keys at the bottom.
import extra/term_ui as ui
import extra/tui { Run }
import ./app { App }
import ./call_view { call_panel }
import ./cards_view { help_card, tally_card }
import ./desk { Desk }
import ./library_view { library_panel }
import ./offer_view { with_offer }
import ./palette { accent, bad, key_cap, run, strong }
import ./shows { caller_count }

// The smallest terminal that every screen fits.
const min_columns = 80
const min_rows = 24

pub fn draw(edit app: App) {
  // Of these, only the tally is given more than the desk, and it waits until every call is over.
  claim never uses ui.View except [
    ui.intercept_keys,
    ui.on_event,
    ui.quit,
    ui.with_size,
    header,
    help_card,
    tally_card,
    call_panel,
    library_panel,
    with_offer,
    footer,
  ]
  claim before tally_card(shown) {
    every call in shown.show.calls { call.status != :waiting }
  }

  ui.intercept_keys(event => app.handle(event))

  // This lets an unknown key cancel an offer, as any other does. `intercept_keys` isn't given a key
  // that `ui` has no name for. The mouse's events come here too, and are left to the list.
  ui.on_event(event => event is :unknown(_) and app.handle(event))
  if app.mode == :quitting { return ui.quit() }

  desk = Desk(app)
  ui.with_size((columns, rows) => {
    header(desk, is_too_small: columns < min_columns or rows < min_rows)

    // An offer takes the footer's place.
    if app.mode is :offering(offer) {
      return with_offer(desk, offer, columns, rows, () => app.select(panels(desk)))
    }

    match app.mode {
      :help => help_card()
      :tally => tally_card(app)
      else => app.select(panels(desk))
    }

    footer(desk)
  })
}

// Returns the row that's now selected.
fn panels(desk: Desk) -> Size {
  call_panel(desk)
  library_panel(desk)
}

fn header(desk: Desk, is_too_small: Bool) {
  ui.row(gap: 1, padding: (1, 0), () => {
    if is_too_small {
      ui.label("Too small: needs {min_columns} by {min_rows}", style: bad)
    } else {
      ui.styled_text([run("● ON AIR  ", bad), run("The Request Line", accent)], wraps: false)
    }

    // This gets only the room that's left, so that it never cuts the warning short.
    turn = run("Caller {desk.turn + 1} of {caller_count}   ")
    listeners = run("{desk.listeners.with_commas()} listeners", strong)
    ui.styled_text([turn, listeners], wraps: false, align: :right, width: :fill)
  })
}

fn footer(desk: Desk) {
  ui.row(padding: (1, 0), () => ui.styled_text(key_line(desk), width: :fill))
}

fn key_line(desk: Desk) -> List<Run> {
  if not desk.notice.is_empty() { return [run(desk.notice, accent)] }
  match desk.mode {
    :help => keys([("Enter", "go to the phones"), ("q", "quit")])
    :tally => keys([("q", "sign off")])
    :searching => keys([("Enter", "keep the search"), ("Esc", "drop it")])
    _ if desk.status != :waiting =>
      keys([("n", "next"), ("Enter", "open"), ("Esc", "back"), ("q", "quit")])
    else => keys([
      ("1-6", "detail"),
      ("Enter", "open"),
      ("Esc", "back"),
      ("p", "play"),
      ("f", "filter"),
      ("?", "all keys"),
      ("q", "quit"),
    ])
  }
}

fn keys(pairs: [(Str, Str)]) -> List<Run> {
  pairs.flat_map(((key, action)) => [run(key, key_cap), run(" {action}  ")])
}
