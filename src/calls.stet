// One caller's time on the air: what they've said, what's been played, and their goodwill.
import ./details { Detail, Topic, fits }
import ./library { Recording, RecordingId }
import ./requests { Request, detail_count, opening_count }

pub const full_goodwill = 5
pub const question_cost = 1
pub const sharp_question_cost = 2
pub const wrong_record_cost = 2
pub const listeners_per_goodwill = 200
pub const mixup_bonus = 200
pub const listeners_lost = 100

table usual_price(topic: Topic) -> Int {
  :year or :artist or :singer => sharp_question_cost
  else                        => question_cost
}

// What the README says that a question usually costs. The numbers are its own, and not the code's.
spec fn listed_price(request: Request, slot: Slot) -> Int {
  if request.details.get(slot) is some(:year(_) | :artist(_) | :singer(_)) { 2 } else { 1 }
}

// What these questions cost together, which is never all five hearts.
pub spec fn cost_of_questions(request: Request, asked: [Slot]) -> Int {
  min(asked.sum(slot => listed_price(request, slot)), 4)
}

pub type Status = waiting | delighted | hung_up | let_go

// What the player had named as the mix-up when they played the right record.
pub type Naming = nothing | right | wrong

// The position of a detail in a request.
pub type Slot = Int where 0 <= it < detail_count

pub type Call {
  pub readonly request: Request,
  // The details that have been asked for, and the wrong records played, each in order.
  pub readonly asked: List<Slot> = [],
  pub readonly wrong_records: List<RecordingId> = [],
  pub readonly goodwill: Int = full_goodwill,
  pub readonly status: Status = :waiting,
  pub readonly naming: Naming = :nothing,
}
  // Goodwill goes only on questions and wrong records, and a caller hangs up just when it's gone.
  claim @goodwill == max(
    full_goodwill - cost_of_questions(@request, @asked) - wrong_record_cost * @wrong_records.size,
    0,
  )
  claim (@status == :hung_up) == (@goodwill == 0)

  // Nothing is paid for twice, and the right record is never charged as a wrong one.
  claim every slot in @asked { slot >= opening_count }
  claim every slot: Slot { @asked.count(other => other == slot) <= 1 }
  claim every id in @wrong_records { @wrong_records.count(other => other == id) == 1 }
  claim not @wrong_records.has(@request.answer)

  // However many questions are asked, there's goodwill left to win listeners with.
  claim if @wrong_records.is_empty() { @goodwill > 0 }

  // Only the right record brings a verdict on the mix-up.
  claim if @status != :delighted { @naming == :nothing }

  // Once a call is over, nothing changes it.
  claim every method {
    if old @status != :waiting { self == old self }
  }

// The caller is on the line with all their goodwill, and nothing has been asked or played.
pub spec fn Call.is_untouched(self) -> Bool {
  @status == :waiting
    and @goodwill == full_goodwill
    and @asked.size == 0
    and @wrong_records.size == 0
}

pub fn Call.new(take request: Request) -> Call {
  claim result.request == request and result.is_untouched()

  Call { request }
}

pub fn Call.has_heard(self, slot: Slot) -> Bool { slot < opening_count or @asked.has(slot) }

pub fn Call.can_ask(self, slot: Slot) -> Bool { @status == :waiting and not @has_heard(slot) }

pub fn Call.can_play(self, id: RecordingId) -> Bool {
  @status == :waiting and not @wrong_records.has(id)
}

// What it costs to ask for this detail now.
pub fn Call.price(self, slot: Slot) -> Int {
  // A question has its listed price, unless that would drive away a careful player's caller.
  spec listed = listed_price(@request, slot)
  claim if not @can_ask(slot) {
    result == 0
  } else if @wrong_records.is_empty() and @goodwill <= listed {
    result == @goodwill - 1
  } else {
    result == listed
  }

  // No price is cut before the last question.
  claim if @can_ask(slot) and @asked.size < 2 { result == listed }

  if not @can_ask(slot) { return 0 }
  usual = usual_price(@request.details[slot].topic())

  // Care is never punished, so a caller with several sharp questions keeps their last heart.
  if @wrong_records.is_empty() { min(usual, @goodwill - 1) } else { usual }
}

// The details in order, with none for each that's yet to be asked for. Once the call is over,
// there's nothing left to hide.
pub fn Call.notes(self) -> List<Detail?> {
  List.filled_by(detail_count, slot => {
    if @has_heard(slot) or @status != :waiting { some(@request.details[slot]) } else { none }
  })
}

// The details that are in the notes.
pub fn Call.heard(self) -> List<Detail> {
  claim every detail: Detail {
    result.has(detail) == any slot: Slot {
      (@has_heard(slot) or @status != :waiting) and @request.details[slot] == detail
    }
  }

  @notes().filter_map(note => note)
}

// A recording misses no more of the details that are in the notes than it does of them all.
pub proof fn notes_add_no_misses(recording: Recording, notes: [Detail?], details: [Detail]) {
  require notes.size == details.size
  require every at, note in notes { note is none or note == details[at] }
  claim notes.filter_map(note => note).count(detail => not fits(recording, detail))
    <= details.count(detail => not fits(recording, detail))

  if notes.size > 0 {
    notes_add_no_misses(recording, notes[..notes.size - 1], details[..details.size - 1])
  }
}

pub fn Call.ask(edit self, slot: Slot) {
  claim @request == old @request and @listeners() <= (old self).listeners()
  claim if (old self).can_ask(slot) {
    @asked == old @asked + [slot] and @goodwill == max(old @goodwill - (old self).price(slot), 0)
  } else {
    identical(self, old self)
  }

  // Questions alone never drive a caller away.
  claim @wrong_records == old @wrong_records
  claim if @wrong_records.is_empty() { @status == old @status }

  if not @can_ask(slot) { return }
  @goodwill = max(@goodwill - @price(slot), 0)
  @asked.push(slot)
  if @goodwill == 0 { @status = :hung_up }
}

pub fn Call.play(edit self, id: RecordingId, naming: Naming = :nothing) {
  claim @request == old @request
  claim if id != @request.answer { @listeners() <= (old self).listeners() }
  claim if old @status == :waiting and id == @request.answer {
    @status == :delighted and @goodwill == old @goodwill and @naming == naming and @listeners() > 0
  } else if (old self).can_play(id) {
    @status != :delighted and @goodwill == max(old @goodwill - wrong_record_cost, 0)
  } else {
    identical(self, old self)
  }

  if not @can_play(id) { return }
  if id == @request.answer {
    @status = :delighted
    @naming = naming
    return
  }

  @wrong_records.push(id)
  @goodwill = max(@goodwill - wrong_record_cost, 0)
  if @goodwill == 0 { @status = :hung_up }
}

pub fn Call.let_go(edit self) {
  claim @request == old @request and @listeners() <= (old self).listeners()
  claim if old @status == :waiting { @status == :let_go }

  if @status == :waiting { @status = :let_go }
}

// How many listeners this call has won or lost.
pub fn Call.listeners(self) -> Int {
  match @status {
    :waiting => 0
    :delighted =>
      @goodwill * listeners_per_goodwill + (if @naming == :right { mixup_bonus } else { 0 })
    :hung_up | :let_go => -listeners_lost
  }
}
