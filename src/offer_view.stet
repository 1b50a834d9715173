// Draws an offer: the question at the foot of the screen that y answers.
import extra/term_ui as ui
import extra/tui
import ./app { Offer }
import ./calls { listeners_lost, wrong_record_cost }
import ./desk { Desk }
import ./dialogue { question }
import ./palette { accent, key_cap, run }

const yes_or_no = " y/n"

// Fills the screen below the header. The offer gets its rows first, and `above` draws in those that
// are left. `columns` and `rows` are the whole terminal's.
pub fn with_offer(desk: Desk, offer: Offer, columns: Size, rows: Size, above: fn()) {
  // It may use all but the header and the margins, and a terminal can be smaller than those.
  room = max(rows - 1, 1)
  lines = offer_lines(offer_text(desk, offer), max(columns - 2, 0), room)
  ui.column(height: :fixed(room - lines.size), above)
  ui.column(
    padding: (1, 0),
    () => for at, line in lines {
      prompt = if at == lines.size - 1 { yes_or_no } else { "" }
      ui.styled_text([run(line, accent), run(prompt, key_cap)], wraps: false)
    },
  )
}

fn offer_text(desk: Desk, offer: Offer) -> Text {
  library = desk.library
  is_risky = offer is :move(move) and desk.risks_hang_up(move)
  match offer {
    :move(:ask(slot)) => {
      warning = if is_risky { " That's the last: they'll hang up." } else { "" }
      "Ask “{question(desk.topics[slot])}” for {desk.prices[slot]} ♥?{warning}"
    }
    :move(:play(id)) => {
      recording = library.recordings[id]
      artist = library.artists[recording.artist]
      warning = if is_risky { ", and they'll hang up" } else { "" }

      // The reminder gets a line of its own, since it often wouldn't fit after the title and price.
      reminder = if desk.is_crossed_off(:recording(id)) { "\nYou crossed it off." } else { "" }
      "Play {recording.title} by {artist.name}? If wrong, {wrong_record_cost} ♥{warning}.{reminder}"
    }
    :move(:let_go) => "Give up on {desk.caller.title}, and lose {listeners_lost} listeners?"
    :quit => "Leave the show?"
  }
}

// Wraps an offer so that y/n fits whole after its last line. Left to `ui`, a row could break at the
// slash. An offer that needs more lines than it may have is cut short.
fn offer_lines(text: Str, columns: Size, max_lines: Size) -> List<Text> {
  var lines = List<Text>()
  for row in tui.wrap([run(text)], columns) {
    lines.push(row.map(part => part.text).join("").trim_end())
  }

  last_columns = max(columns - yes_or_no.size, 0)
  if tui.display_width(lines[lines.size - 1]) > last_columns { lines.push("") }
  if lines.size > max_lines {
    rest = lines.split_off(max_lines - 1).join(" ")
    lines.push(tui.truncate(rest, last_columns))
  }

  lines
}
