// Draws the call: what's being said, the caller's goodwill, and the host's notes of the details.
import extra/term_ui as ui
import extra/tui { Run, Style }
import ./calls { Slot, full_goodwill, mixup_bonus }
import ./desk { Desk }
import ./dialogue { question, sung_line }
import ./entries { Entry, kind }
import ./library { Library }
import ./palette { accent, bad, good, key_cap, muted, plain, run }
import ./requests { detail_count, opening_count }

pub fn call_panel(desk: Desk) {
  title = "{desk.caller.title}, {desk.caller.job}  {hearts(desk.goodwill)}"
  border = if desk.status == :delighted {
    good
  } else if desk.status == :waiting {
    plain
  } else {
    bad
  }

  ui.panel(title, padding: (1, 0), border_style: border, () => {
    conversation(desk)
    ui.row(() => {
      ui.column(width: :fill, () => for slot in 0..opening_count { note(desk, slot) })
      ui.column(width: :fill, () => for slot in opening_count..detail_count { note(desk, slot) })
    })

    if desk.named is some(entry) { mixup_line(desk, entry) }
  })
}

pub fn hearts(goodwill: Int) -> Text { "♥".repeat(goodwill) + "♡".repeat(full_goodwill - goodwill) }

// The listeners that a call won or lost, as in +1,000 or -100.
pub fn signed(listeners: Int) -> Text {
  sign = if listeners > 0 { "+" } else { "" }
  sign + listeners.with_commas()
}

fn listener_change(listeners: Int) -> Run {
  run("{signed(listeners)} listeners. ", if listeners > 0 { good } else { bad })
}

fn conversation(desk: Desk) {
  if desk.latest is some(:play(id)) {
    ui.text(sung_line(desk.library.value, id), style: Style { color: :magenta, italic: true })
  }

  if desk.latest is some(:ask(slot)) { ui.text("You: {question(desk.topics[slot])}", style: muted) }

  ui.text(desk.speech)
  if desk.ending is some(ending) {
    ui.styled_text([listener_change(ending.listeners), run(ending.explanation)])
  }
}

fn note(desk: Desk, slot: Slot) {
  number = run("{slot + 1} ", key_cap)
  detail = desk.notes[slot] else return ui.styled_text(
    [number, run("ask {question(desk.topics[slot])} ({desk.prices[slot]} ♥)", muted)],
    wraps: false,
  )

  words = detail.note(desk.library.value)
  box = if desk.browser.filters.has(detail) {
    run("[x] {words}", accent)
  } else {
    run("[ ] {words}")
  }

  is_exposed = desk.ending?.wrong_detail == detail
  ui.styled_text([number, box, run(if is_exposed { " ✗" } else { "" }, bad)], wraps: false)
}

fn mixup_line(desk: Desk, entry: Entry) {
  lead_in = match desk.ending?.naming {
    none => run("Your mix-up: ", accent)
    some(:right) => run("Mix-up named: +{mixup_bonus} for ", good)
    some(:wrong) => run("Not the mix-up: ", bad)
    some(:nothing) => return  // The caller was lost.
  }

  ui.styled_text([lead_in, run(full_name(desk.library.value, entry))])
}

fn full_name(library: Library, entry: Entry) -> Text {
  act = if entry is :recording(id) { " by {id.artist.name}" } else { "" }
  "{entry.title(library)}{act} ({kind(entry).lower_ascii()})"
}
