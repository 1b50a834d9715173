// What the host can see from the desk. A call is drawn from this alone, and not from the caller's
// request, so the screen can't give away anything that isn't here.
part desk_proofs

import ./app { App, Mode }
import ./browser { Browser }
import ./calls { Naming, Slot, Status, wrong_record_cost }
import ./details { Detail, Topic }
import ./dialogue { Caller, explanation, speech }
import ./entries { Entry }
import ./library { Library, RecordingId }
import ./requests { detail_count }
import ./shows { Move }

// What comes out once a call is over.
pub data Ending { listeners: Int, explanation: Text, wrong_detail: Detail, naming: Naming }

pub data Desk {
  library: Frozen<Library>,
  browser: Browser,
  mode: Mode,
  notice: Text,
  turn: Size,
  listeners: Int,
  caller: Caller,
  status: Status,
  goodwill: Int,
  // Those that were crossed off by hand, and the wrong records, which stay crossed off for good.
  crossed_off: List<RecordingId>,
  named: Entry?,
  latest: Move?,
  speech: Text,
  // What each detail is about is known before it's heard, since that's the question to ask.
  topics: List<Topic>,
  // What each question costs now, for both the notes and the offer.
  prices: List<Int>,
  notes: List<Detail?>,
  ending: Ending?,
}

pub fn Desk.new(app: App) -> Desk {
  // The notes are the caller's details, in order, as far as they've been heard.
  spec on_air = app.show.call()
  claim result.notes.size == on_air.request.details.size
  claim every slot: Slot {
    if on_air.has_heard(slot) or on_air.status != :waiting {
      result.notes[slot] == on_air.request.details[slot]
    } else {
      result.notes[slot] is none
    }
  }

  claim result.prices.size == detail_count
  claim every slot: Slot { result.prices[slot] == on_air.price(slot) }

  library = app.show.library
  call = app.show.call()
  notes = call.notes()
  ending: Ending? = if call.status == :waiting {
    none
  } else {
    Ending {
      listeners: call.listeners(),
      explanation: explanation(library.value, app.caller(), call.request),
      wrong_detail: call.request.mistake.detail,
      naming: call.naming,
    }
  }

  Desk {
    library,
    browser: app.browser,
    mode: app.mode,
    notice: app.notice,
    turn: app.show.current,
    listeners: app.show.listeners(),
    caller: app.caller(),
    status: call.status,
    goodwill: call.goodwill,
    crossed_off: app.crossed_by_hand + call.wrong_records,
    named: app.named,
    latest: app.latest,
    speech: speech(library.value, app.caller(), notes, call.status, app.latest),
    topics: call.request.details.map(detail => detail.topic()),
    prices: List.filled_by(detail_count, slot => call.price(slot)),
    notes,
    ending,
  }
}

pub fn Desk.is_crossed_off(self, entry: Entry) -> Bool {
  entry is :recording(id) and @crossed_off.has(id)
}

// Whether the offer of this move has to warn that the caller may hang up. Any record may be wrong.
pub fn Desk.risks_hang_up(self, move: Move) -> Bool {
  match move {
    :ask(slot) => @goodwill <= @prices[slot]
    :play(_) => @goodwill <= wrong_record_cost
    :let_go => false
  }
}
