// What the host can see from the desk. A call is drawn from this alone, and not from the caller's
// request, so the screen can't give away anything that isn't here.
import ./app { App, Mode }
import ./browser { Browser }
import ./calls { Slot, Status }
import ./details { Detail, Topic }
import ./dialogue { Caller, explanation, speech }
import ./library { Library, RecordingId }
import ./shows { Move }

// What comes out once a call is over.
pub data Ending { listeners: Int, explanation: Text, wrong_detail: Detail }

pub data Desk {
  library: Frozen<Library>,
  browser: Browser,
  mode: Mode,
  notice: Text,
  turn: Size,
  listeners: Int,
  caller: Caller,
  status: Status,
  goodwill: Int,
  wrong_records: List<RecordingId>,
  latest: Move?,
  speech: Text,
  // What each detail is about is known before it's heard, since that's the question to ask.
  topics: List<Topic>,
  notes: List<Detail?>,
  ending: Ending?,
}

pub fn Desk.new(app: App) -> Desk {
  // The notes are the caller's details, in order, as far as they've been heard.
  spec on_air = app.show.call()
  claim result.notes.size == on_air.request.details.size
  claim every slot: Slot {
    if on_air.has_heard(slot) or on_air.status != :waiting {
      result.notes[slot] == on_air.request.details[slot]
    } else {
      result.notes[slot] is none
    }
  }

  library = app.show.library
  call = app.show.call()
  ending: Ending? = if call.status == :waiting {
    none
  } else {
    Ending {
      listeners: call.listeners(),
      explanation: explanation(library.value, app.caller(), call.request),
      wrong_detail: call.request.mistake.detail,
    }
  }

  Desk {
    library,
    browser: app.browser,
    mode: app.mode,
    notice: app.notice,
    turn: app.show.current,
    listeners: app.show.listeners(),
    caller: app.caller(),
    status: call.status,
    goodwill: call.goodwill,
    wrong_records: call.wrong_records,
    latest: app.latest,
    speech: speech(library.value, app.caller(), call, app.latest),
    topics: call.request.details.map(detail => detail.topic()),
    notes: call.notes(),
    ending,
  }
}
