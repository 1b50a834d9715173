// The whole screen, from the station's name at the top to the keys at the bottom.
import extra/term_ui as ui
import extra/tui { Run }
import ./app { App, Offer }
import ./call_view { call_panel }
import ./calls { listeners_lost, wrong_record_cost }
import ./cards_view { help_card, tally_card }
import ./desk { Desk }
import ./dialogue { question }
import ./library_view { library_panel }
import ./palette { accent, bad, key_cap, muted, run, strong }
import ./shows { caller_count }

// The smallest terminal that every screen fits.
const min_columns = 80
const min_rows = 24

const yes_or_no = " y/n"

pub fn draw(edit app: App) {
  // Of these, only the tally is given more than the desk, and it waits until every call is over.
  claim never uses ui.View except [
    ui.intercept_keys,
    ui.on_event,
    ui.quit,
    ui.with_size,
    header,
    help_card,
    tally_card,
    call_panel,
    library_panel,
    panels_and_offer,
    footer,
  ]
  claim before tally_card(shown) {
    every call in shown.show.calls { call.status != :waiting }
  }

  // A key that `ui` has no name for isn't intercepted, and comes along with the mouse's events.
  ui.intercept_keys(event => app.handle(event))
  ui.on_event(event => event is :unknown(_) and app.handle(event))
  if app.mode == :quitting { return ui.quit() }

  desk = Desk(app)
  ui.with_size((columns, rows) => {
    header(desk, is_too_small: columns < min_columns or rows < min_rows)
    match app.mode {
      :help => help_card()
      :tally => tally_card(app)
      :offering(offer) => app.select(panels_and_offer(desk, offer, columns, rows))
      else => app.select(panels(desk))
    }

    if desk.mode is not :offering(_) { footer(desk) }
  })
}

// Returns the row that's now selected.
fn panels(desk: Desk) -> Size {
  call_panel(desk)
  library_panel(desk)
}

// The offer gets its rows first, and the panels get those that are left. Returns the row that's now
// selected.
fn panels_and_offer(desk: Desk, offer: Offer, columns: Size, rows: Size) -> Size {
  // It may use all but the header and the margins, and a terminal can be smaller than those.
  room = max(rows - 1, 1)
  lines = offer_lines(offer_text(desk, offer), max(columns - 2, 0), room)
  var selected = desk.browser.here.selected
  ui.column(height: :fixed(room - lines.size), () => { selected = panels(desk) })
  ui.column(
    padding: (1, 0),
    () => for at, line in lines {
      prompt = if at == lines.size - 1 { yes_or_no } else { "" }
      ui.styled_text([run(line, accent), run(prompt, key_cap)], wraps: false)
    },
  )

  selected
}

fn header(desk: Desk, is_too_small: Bool) {
  ui.row(gap: 1, padding: (1, 0), () => {
    if is_too_small {
      ui.label("Too small: needs {min_columns} by {min_rows}", style: bad)
    } else {
      ui.styled_text([run("● ON AIR  ", bad), run("The Request Line", accent)], wraps: false)
    }

    // This gets only the room that's left, so that it never cuts the warning short.
    turn = run("Caller {desk.turn + 1} of {caller_count}   ")
    listeners = run("{desk.listeners.with_commas()} listeners", strong)
    ui.styled_text([turn, listeners], wraps: false, align: :right, width: :fill)
  })
}

fn footer(desk: Desk) {
  ui.row(padding: (1, 0), () => ui.styled_text(key_line(desk), width: :fill))
}

fn key_line(desk: Desk) -> List<Run> {
  if not desk.notice.is_empty() { return [run(desk.notice, accent)] }
  match desk.mode {
    :help => keys([("Enter", "go to the phones"), ("q", "quit")])
    :tally => keys([("q", "sign off")])
    :searching => keys([("Enter", "keep the search"), ("Esc", "drop it")])
    _ if desk.status != :waiting =>
      keys([("n", "next"), ("Enter", "open"), ("Esc", "back"), ("q", "quit")])
    else => keys([
      ("1-6", "detail"),
      ("Enter", "open"),
      ("Esc", "back"),
      ("p", "play"),
      ("f", "filter"),
      ("?", "all keys"),
      ("q", "quit"),
    ])
  }
}

// Wraps an offer so that y/n fits whole after its last line. Left to `ui`, a row could break at the
// slash. An offer that needs more lines than it may have is cut short.
fn offer_lines(text: Str, columns: Size, max_lines: Size) -> List<Text> {
  var lines = List<Text>()
  for row in tui.wrap([run(text)], columns) {
    lines.push(row.map(part => part.text).join("").trim_end())
  }

  last_columns = max(columns - yes_or_no.size, 0)
  if tui.display_width(lines[lines.size - 1]) > last_columns { lines.push("") }
  if lines.size > max_lines {
    rest = lines.split_off(max_lines - 1).join(" ")
    lines.push(tui.truncate(rest, last_columns))
  }

  lines
}

fn offer_text(desk: Desk, offer: Offer) -> Text {
  library = desk.library
  is_risky = offer is :move(move) and desk.risks_hang_up(move)
  match offer {
    :move(:ask(slot)) => {
      warning = if is_risky { " That's the last: they'll hang up." } else { "" }
      "Ask “{question(desk.topics[slot])}” for {desk.prices[slot]} ♥?{warning}"
    }
    :move(:play(id)) => {
      recording = library.recordings[id]
      artist = library.artists[recording.artist]
      warning = if is_risky { ", and they'll hang up" } else { "" }

      // One line often hasn't room for both.
      reminder = if desk.is_crossed_off(:recording(id)) { "\nYou crossed it off." } else { "" }
      "Play {recording.title} by {artist.name}? If wrong, {wrong_record_cost} ♥{warning}.{reminder}"
    }
    :move(:let_go) => "Give up on {desk.caller.title}, and lose {listeners_lost} listeners?"
    :quit => "Leave the show?"
  }
}

fn keys(pairs: [(Str, Str)]) -> List<Run> {
  pairs.flat_map(((key, action)) => [run(key, key_cap), run(" {action}  ")])
}
