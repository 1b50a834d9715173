// Plays a show beside a twin, whose callers open with the same words but want other records. The
// two screens have to match, colors and all, for as long as a caller is on the line.
import random
import extra/tui { Run }
import ./app { App }
import ./calls { Call }
import ./details { fact, misses }
import ./library { Library, RecordingId }
import ./mistakes { MistakeKind, possible_mistakes }
import ./player { Player }
import ./requests { Request }
import ./shows { Show, caller_count }

// The other fair requests that have the same opening and the same questions to ask.
fn rivals(library: Library, request: Request) -> List<Request> {
  opening = request.details[..3]
  var found = List<Request>()
  for answer: RecordingId, recording in library.recordings {
    if answer == request.answer or misses(recording, opening) > 1 { continue }
    for mistake in MistakeKind.all.flat_map(kind => possible_mistakes(library, answer, kind)) {
      details = request.details.map(detail => {
        if detail.topic() == mistake.detail.topic() {
          mistake.detail
        } else {
          fact(recording, detail.topic())
        }
      })

      if details[..3] == opening
          and details.has(mistake.detail)
          and library.recordings.count(other => misses(other, details) <= 1) == 1 {
        found.push(Request { answer, details, mistake })
      }
    }
  }

  found
}

// Gives each caller the rival that shares most details, so that some questions have the same reply.
fn twin_of(show: Show) -> Show {
  calls = show.calls.map(call => {
    others = rivals(show.library.value, call.request)
    closest =
      others.max_by(rival => rival.details.count(detail => call.request.details.has(detail)))
    Call(closest else call.request)
  })

  Show.of(show.seed, show.library, calls)
}

// Returns the screen, with its colors, after these keys are typed.
fn Player.sees_after(edit self, keys: Str) -> List<List<Run>> {
  @session.send_keys(keys)
  @frame().runs()
}

// Whether y would end either call, or buy a detail in which they differ.
fn would_tell(app: App, twin: App) -> Bool {
  :offering(:move(move)) = app.mode else return false
  call = app.show.call()
  other = twin.show.call().request
  match move {
    :ask(slot) =>
      call.goodwill <= call.price(slot) or call.request.details[slot] != other.details[slot]
    :play(id) => call.goodwill <= 2 or id == call.request.answer or id == other.answer
    :let_go => true
  }
}

// Things to type, with a space between them. A move that one offers is accepted if it won't tell.
const actions = "1 2 3 4 5 6 p g x m qn f\r c /e\r ?\r \t \r \x1b \x1b[B"

// Returns how many of the callers had a twin to be compared with.
fn compare_screens(seed: u64) -> Int {
  show = Show(seed)
  var player = Player.of(App.of(show)), twin = Player.of(App.of(twin_of(show)))
  var rng = random.new(seed), compared = 0
  expect player.sees_after("") == twin.sees_after("")

  var lead_in = "\r"
  for turn in 0..caller_count {
    if show.calls[turn].request != twin.app.show.calls[turn].request {
      expect player.sees_after(lead_in) == twin.sees_after(lead_in)
      lead_in.clear()

      // Filtering by each pair of the opening details brings both answers into view.
      for keys in ["12", "23", "12", "s", "mx\x1b[Bmx", "c1"][..]
          + rng.sample(actions.split(' ').list(), 6) {
        expect player.sees_after(keys) == twin.sees_after(keys)
        if player.app.mode is :offering(_) {
          reply = if would_tell(player.app, twin.app) { "n" } else { "y" }
          expect player.sees_after(reply) == twin.sees_after(reply)
        }
      }

      expect player.app.show.current == turn and player.app.show.call().status == :waiting
      compared += 1
    }

    lead_in.add("gyn")
  }

  compared
}

test "the screen doesn't tell a caller from their twin" (seed: u64) {
  set_time_limit(240s)
  _ = compare_screens(seed)
}

test "there are twins to compare" { expect compare_screens(1) == 4 }
