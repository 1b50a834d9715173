// What's proved about the desk: that its prices and warnings come true, and that it keeps secrets.
// The game calls none of this.
//
// A claim can't make a call that edits its argument, as pressing a key does. So each rule is an
// ordinary function that acts it out and returns whether it held, and `claim result` has the prover
// show that it does in every game that meets the function's `proved require`.
part of desk

import extra/tui { Key }
import ./calls { Call }
import ./shows { caller_count }

// Saying yes to a question takes the price that's on the desk, or all that's left if that's less.
pub fn question_costs_its_price(edit app: App, slot: Slot) -> Bool {
  proved require app.mode == :offering(:move(:ask(slot)))
  claim result

  desk = Desk(app)
  _ = app.press(:char('y'))
  app.show.call().goodwill == max(desk.goodwill - desk.prices[slot], 0)
}

// No caller hangs up unless the desk saw the risk in the offer that was accepted. Nor is there a
// false alarm, except over a record that turns out to cost nothing.
pub fn hang_ups_are_foreseen(edit app: App, move: Move) -> Bool {
  proved require app.mode == :offering(:move(move))
  claim result

  is_risky = Desk(app).risks_hang_up(move)
  is_free_record = move is :play(id)
    and (id == app.show.call().request.answer or app.show.call().wrong_records.has(id))
  _ = app.press(:char('y'))
  if app.show.call().status == :hung_up { is_risky } else { is_free_record or not is_risky }
}

// The two calls have had the same questions and wrong records, with the same result.
spec fn went_alike(one: Call, other: Call) -> Bool {
  one.asked == other.asked
    and one.wrong_records == other.wrong_records
    and one.goodwill == other.goodwill
    and one.status == other.status
    and one.naming == other.naming
}

// Two games with a caller on the line, in which the player has done and heard the same. They may
// differ in the answer, in the unheard details, in which detail is wrong and why, and in all that
// the other callers want.
spec fn differ_only_in_secrets(one: App, other: App) -> Bool {
  call = one.show.calls[one.show.current]
  twin = other.show.calls[other.show.current]
  identical(one.show.library, other.show.library)
    and one.show.current == other.show.current
    and one.callers == other.callers
    and identical(one.browser, other.browser)
    and one.mode == other.mode
    and one.latest == other.latest
    and one.crossed_by_hand == other.crossed_by_hand
    and one.named == other.named
    and one.notice == other.notice
    and call.status == :waiting
    and (every at in 0..caller_count { went_alike(one.show.calls[at], other.show.calls[at]) })
    and every slot: Slot {
      if call.has_heard(slot) {
        call.request.details[slot] == twin.request.details[slot]
      } else {
        call.request.details[slot].topic() == twin.request.details[slot].topic()
      }
    }
}

// While a caller is on the line, nothing on the desk depends on a secret.
pub fn desk_keeps_secrets(one: App, other: App) -> Bool {
  proved require differ_only_in_secrets(one, other)
  claim result

  desk = Desk(one)
  twin = Desk(other)
  prove desk.notes == twin.notes
  prove desk.topics == twin.topics
  prove every at in 0..caller_count {
    one.show.calls[at].listeners() == other.show.calls[at].listeners()
  }

  prove desk.listeners == twin.listeners
  prove desk.speech == twin.speech
  desk == twin
}

// Nor can a secret be coaxed out for free: a key that makes no move does the same in both games.
pub fn keys_keep_secrets(edit one: App, edit other: App, key: Key) -> ProofOnly<Bool> {
  proved require differ_only_in_secrets(one, other)
  proved require not (one.mode is :offering(:move(_)) and key == :char('y'))
  claim result

  spec mode = one.mode
  is_handled_alike = one.press(key) == other.press(key)
  prove is_handled_alike
  prove one.latest == other.latest
  prove one.mode == other.mode by {
    cases mode
    cases key == :char('p')
  }

  prove one.crossed_by_hand == other.crossed_by_hand by {
    cases mode
    cases key == :char('x')
  }

  prove one.named == other.named by {
    cases mode
    cases key == :char('m')
  }

  prove one.notice == other.notice by {
    cases mode
    cases key == :char('p')
    cases key == :char('x')
    cases key == :char('m')
  }

  prove identical(one.browser, other.browser) by {
    cases mode
    cases key
  }

  proof_only(is_handled_alike and differ_only_in_secrets(one, other))
}

// A move that leaves the caller on the line tells only what it paid for: the one detail, or that
// the record was wrong.
pub fn moves_keep_secrets(edit one: App, edit other: App, move: Move) -> ProofOnly<Bool> {
  proved require differ_only_in_secrets(one, other) and one.mode == :offering(:move(move))
  proved require match move {
    :ask(slot) => one.show.call().request.details[slot] == other.show.call().request.details[slot]
    :play(id) => id != one.show.call().request.answer and id != other.show.call().request.answer
    :let_go => true
  }

  claim result

  _ = one.press(:char('y'))
  _ = other.press(:char('y'))
  if one.show.call().status == :waiting {
    prove other.show.call().status == :waiting
    prove every at in 0..caller_count { went_alike(one.show.calls[at], other.show.calls[at]) }
    prove one.show.call().notes() == other.show.call().notes()
    prove identical(one.browser, other.browser)
  }

  proof_only(one.show.call().status != :waiting or differ_only_in_secrets(one, other))
}
