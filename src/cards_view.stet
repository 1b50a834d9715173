// The screens that open and close the show: how to play, and the listener tally.
import extra/term_ui as ui
import ./app { App }
import ./call_view { hearts, signed }
import ./calls {
  Status, full_goodwill, listeners_lost, listeners_per_goodwill, mixup_bonus, question_cost,
  sharp_question_cost, wrong_record_cost,
}
import ./palette { accent, bad, good, key_cap, muted, run, strong }
import ./shows { best_tally, opening_listeners }

const key_guide: List<(Str, Str)> = [
  ("1-6", "filter by a detail, or ask it"),
  ("↑ ↓", "select, also PgUp and PgDn"),
  ("Enter", "follow a link, also →"),
  ("Esc", "go back, also ←"),
  ("Tab s", "next shelf, Suspects shelf"),
  ("/", "find by name"),
  ("f c", "choose a filter, clear them"),
  ("x", "cross off, or restore"),
  ("m", "name the mix-up, or withdraw it"),
  ("p", "play the recording"),
  ("g", "give up on this caller"),
  ("? q", "this page, quit"),
]

pub fn help_card() {
  ui.panel("How to play", height: :fill, gap: 1, padding: (1, 0), () => {
    ui.column(() => {
      ui.styled_text([
        run("Each caller remembers six details of a record, and "),
        run("exactly one is wrong. ", accent),
        run("You hear three at first. Only the right recording fits five of the six. "),
        run("The Suspects shelf lists all that miss at most one so far, whatever the filters."),
      ])
      ui.text("The mistake always comes from a link, the mix-up. They may be thinking of:")
      ui.text("""
          • another version of the song   • the singer's former band   • a reissue
          • the band's other singer       • the track beside it on its first album
        """)
      ui.styled_text([
        run("A recording's year, its sleeve and the track beside it go by its first album, "),
        run("never by a reissue. The mix-up has a "),
        run("✓", good),
        run(" where the right recording has its "),
        run("✗", bad),
        run(". Look also at its singer's bands, band's singers and album's tracks."),
      ])
      ui.text(
        "A caller has {full_goodwill} ♥ of goodwill. Asking the year, act or singer costs {sharp_question_cost} ♥, other questions {question_cost} ♥ and a wrong record {wrong_record_cost} ♥. "
          + "All else is free. Questions alone never take the last ♥. "
          + "The right record wins {listeners_per_goodwill} listeners for each ♥ left, and {mixup_bonus} more if you've named the mix-up. Losing a caller loses {listeners_lost}."
      )
    })

    half = key_guide.size / 2
    ui.row(
      () => for keys in key_guide.chunks(half) {
        ui.column(
          width: :fill,
          () => for (key, action) in keys {
            ui.styled_text([run(key.pad_end(6), key_cap), run(action)], wraps: false)
          },
        )
      }
    )
  })
}

table verdict(listeners: Int) -> Str {
  8000.. => "They're pulling over to listen. The breakfast show is yours."
  6500.. => "The switchboard is still lit up. The manager has learned your name."
  4500.. => "A good night's radio. Somebody has sent in a cake."
  2000.. => "A loyal few stayed up. You can keep the slot, for now."
  else   => "It's just you and the cleaner, and she has her own radio."
}

table status_words(status: Status) -> Str {
  :waiting   => "still on hold"
  :delighted => "delighted"
  :hung_up   => "hung up"
  :let_go    => "let go"
}

pub fn tally_card(app: App) {
  show = app.show
  ui.panel("That's the show", height: :fill, gap: 1, padding: (2, 1), () => {
    ui.column(
      () => for turn, call in show.calls {
        ui.row(gap: 2, () => {
          style = if call.status == :delighted { good } else { bad }
          ui.label(app.callers[turn].title, style: strong, width: :fixed(8))
          ui.label(show.library.recordings[call.request.answer].title, width: :fixed(26))
          ui.label(hearts(call.goodwill))
          ui.label(status_words(call.status), width: :fixed(10))
          ui.label(signed(call.listeners()), style: style, align: :right, width: :fixed(6))
          if call.naming == :right { ui.label("★ bonus", style: accent) }
        })
      }
    )
    ui.column(() => {
      ui.label("Listener tally: {show.listeners().with_commas()}", style: accent)
      ui.progress_bar(show.listeners(), best_tally, style: accent, width: :fixed(63))
      ui.label(
        "You began with {opening_listeners.with_commas()}. A perfect show ends with {best_tally.with_commas()}.",
        style: muted,
      )
    })

    ui.text(verdict(show.listeners()))
    ui.label("This was seed {show.seed}.", style: muted)
  })
}
