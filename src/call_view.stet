// Draws the call: what's being said, the caller's goodwill, and the host's notes of the details.
import extra/term_ui as ui
import extra/tui { Run, Style }
import ./app { App }
import ./calls { Call, Slot, full_goodwill }
import ./dialogue { explanation, question, speech, sung_line }
import ./palette { accent, bad, good, key_cap, muted, plain, run }
import ./requests { detail_count, opening_count }

pub fn call_panel(app: App) {
  call = app.show.call()
  caller = app.caller()
  title = "{caller.title}, {caller.job}  {hearts(call.goodwill)}"
  border = if call.status == :delighted {
    good
  } else if call.status == :waiting {
    plain
  } else {
    bad
  }

  ui.panel(title, padding: (1, 0), border_style: border, () => {
    conversation(app, call)
    ui.row(() => {
      ui.column(width: :fill, () => for slot in 0..opening_count { note(app, call, slot) })
      ui.column(
        width: :fill,
        () => for slot in opening_count..detail_count { note(app, call, slot) },
      )
    })
  })
}

pub fn hearts(goodwill: Int) -> Text { "♥".repeat(goodwill) + "♡".repeat(full_goodwill - goodwill) }

fn outcome(call: Call) -> Run {
  listeners = call.listeners()
  if listeners > 0 {
    run("+{listeners.with_commas()} listeners. ", good)
  } else {
    run("{listeners} listeners. ", bad)
  }
}

fn conversation(app: App, call: Call) {
  library = app.show.library.value
  if app.latest is some(:play(id)) {
    ui.text(sung_line(library, id), style: Style { color: :magenta, italic: true })
  }

  if app.latest is some(:ask(slot)) {
    ui.text("You: {question(call.request.details[slot].topic())}", style: muted)
  }

  ui.text(speech(library, app.caller(), call, app.latest))
  if call.status != :waiting {
    ui.styled_text([outcome(call), run(explanation(library, app.caller(), call.request))])
  }
}

fn note(app: App, call: Call, slot: Slot) {
  number = run("{slot + 1} ", key_cap)
  detail = call.notes()[slot] else return ui.styled_text(
    [number, run("ask {question(call.request.details[slot].topic())}", muted)],
    wraps: false,
  )

  words = detail.note(app.show.library.value)
  box = if app.browser.filters.has(detail) {
    run("[x] {words}", accent)
  } else {
    run("[ ] {words}")
  }

  is_exposed = call.status != :waiting and detail == call.request.mistake.detail
  ui.styled_text([number, box, run(if is_exposed { " ✗" } else { "" }, bad)], wraps: false)
}
