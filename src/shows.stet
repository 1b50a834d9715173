// One night's show: the library, the callers in turn, and the listener tally.
import random { Rng }
import ./calls {
  Call, Naming, Slot, cost_of_questions, full_goodwill, listeners_per_goodwill, mixup_bonus,
}
import ./discography { invent_library }
import ./entries { Entry }
import ./library { Library, RecordingId }
import ./mistakes { MistakeKind }
import ./mixups { explains, is_right_mixup }
import ./requests { Request, compose, is_fair, opening_count }

pub const caller_count = 8
pub const opening_listeners = 1000
const best_call = full_goodwill * listeners_per_goodwill + mixup_bonus
pub const best_tally = opening_listeners + caller_count * best_call

// What the player can do to the current call.
pub type Move = ask(Slot) | play(RecordingId) | let_go

pub type Show {
  pub readonly seed: u64,
  // It's frozen because the interface copies its state at each key.
  pub readonly library: Frozen<Library>,
  pub readonly calls: List<Call>,
  pub readonly current: Size = 0,
}
  claim @calls.size == caller_count and @current < caller_count
  claim @library.value.is_consistent()

  // Every request has one answer, and a mistake that comes from a link.
  claim every call in @calls { is_fair(@library.value, call.request) }

  // Callers come one at a time: every earlier call is over, and no later one has begun.
  claim every at, call in @calls {
    if at < @current { call.status != :waiting } else if at > @current { call.is_untouched() }
  }

  // Whatever is done, it's still the show that the seed gave.
  claim every method { is_same_show(old self, self) }

pub spec fn is_same_show(before: Show, after: Show) -> Bool {
  after.seed == before.seed
    and identical(after.library, before.library)
    and every at in 0..caller_count { after.calls[at].request == before.calls[at].request }
}

// `after` is the call with this move made and no other. A move that isn't allowed changes nothing.
spec fn call_takes_move(before: Call, move: Move, after: Call) -> Bool {
  if before.status != :waiting { return after == before }
  same_questions = after.asked == before.asked
  same_records = after.wrong_records == before.wrong_records

  // Call's own claims settle the goodwill, and so which of these two it is.
  waits_or_hangs_up = after.status is :waiting | :hung_up
  match move {
    :ask(slot) if slot < opening_count or before.asked.has(slot) => after == before
    :ask(slot) => after.asked == before.asked + [slot] and same_records and waits_or_hangs_up
    :play(id) if id == before.request.answer =>
      after.status == :delighted and same_questions and same_records
    :play(id) if before.wrong_records.has(id) => after == before
    :play(id) =>
      after.wrong_records == before.wrong_records + [id] and same_questions and waits_or_hangs_up
    :let_go => after.status == :let_go and same_questions and same_records
  }
}

// `after` is the show with this move made, to the caller on the air alone.
pub spec fn show_takes_move(before: Show, move: Move, after: Show) -> Bool {
  after.current == before.current
    and call_takes_move(before.calls[before.current], move, after.calls[before.current])
    and every at in 0..caller_count { at == before.current or after.calls[at] == before.calls[at] }
}

// The call's verdict is the true one on the mix-up that was named.
pub spec fn judges(library: Library, call: Call, named: Entry?) -> Bool {
  entry = named else return call.naming == :nothing
  call.naming == if explains(library, call.request, entry) { Naming.right } else { Naming.wrong }
}

// It uses no port, so the seed is all that the show can depend on.
pub fn Show.new(seed: u64) -> Show uses nothing {
  claim result.seed == seed and result.current == 0
  claim every call in result.calls { call.is_untouched() }

  var rng = random.new(seed)

  // A library that lacks a fair request of some kind is replaced by the seed's next one.
  loop {
    library = invent_library(edit rng)
    if line_up_callers(library, edit rng) is some(calls) {
      return Show.of(seed, Frozen.of(library), calls)
    }
  }
}

// Makes a show of calls that are already lined up. It's apart from `new` so that a test can make
// one that no seed gives, as secrets.tests does for its twin.
pub fn Show.of(seed: u64, take library: Frozen<Library>, take calls: List<Call>) -> Show {
  proved require library.value.is_consistent() and are_ready(library.value, calls)

  Show { seed, library, calls }
}

spec fn are_ready(library: Library, calls: [Call]) -> Bool {
  calls.size == caller_count
    and every call in calls { is_fair(library, call.request) and call.is_untouched() }
}

fn line_up_callers(library: Library, edit rng: Rng) -> List<Call>? {
  claim if result is some(calls) { are_ready(library, calls) }

  // The first caller teaches the game with a cover. Every kind of mistake follows.
  var later = MistakeKind.all[..] + [MistakeKind.other_version, MistakeKind.former_band]
  rng.shuffle(edit later)
  kinds = [MistakeKind.other_version] + later

  var requests = List<Request>()
  for turn in 0..caller_count {
    slips_early = turn == 0 or rng.below(4) > 0
    requests.push(try compose(library, kinds[turn], slips_early, requests, edit rng))
  }

  requests.map(request => Call(request))
}

pub fn Show.call(self) -> read Call { @calls[@current] }

pub fn Show.is_last_call(self) -> Bool { @current == caller_count - 1 }

// What the README says that a call is worth. The numbers are its own, and not the code's constants.
spec fn worth(call: Call) -> Int {
  match call.status {
    :waiting => 0
    :delighted => {
      bonus = if call.naming == :right { 200 } else { 0 }
      200 * (5 - cost_of_questions(call.request, call.asked) - 2 * call.wrong_records.size) + bonus
    }
    :hung_up | :let_go => -100
  }
}

pub fn Show.listeners(self) -> Int {
  claim result == 1000 + @calls.sum(call => worth(call))

  // The worst show still has listeners, and none beats what the tally calls a perfect one.
  claim 0 < result <= best_tally

  opening_listeners + @calls.sum(call => call.listeners())
}

// `named` is the player's mix-up, which counts only if this move plays the right record.
pub fn Show.make(edit self, move: Move, named: Entry? = none) {
  claim show_takes_move(old self, move, self)
  claim if (old self).call().status == :waiting and @call().status == :delighted {
    judges(@library.value, @call(), named)
  }

  // Nothing but the right record raises the tally.
  claim if move != :play((old self).call().request.answer) {
    @listeners() <= (old self).listeners()
  }

  // The right record always raises it, while the caller is still on the line.
  claim if (old self).call().status == :waiting
      and move == :play((old self).call().request.answer) {
    @listeners() > (old self).listeners()
  }

  naming = @judge(named)
  edit call = @calls[@current]
  match move {
    :ask(slot) => call.ask(slot)
    :play(id) => call.play(id, naming)
    :let_go => call.let_go()
  }
}

fn Show.judge(self, named: Entry?) -> Naming {
  entry = named else return :nothing
  if is_right_mixup(@library.value, @call().request, entry) { :right } else { :wrong }
}

// Takes the next call, if this one is over and there's another.
pub fn Show.take_next_call(edit self) {
  claim identical(@calls, old @calls) and identical(@library, old @library)
  claim if (old self).call().status == :waiting {
    @current == old @current
  } else {
    @current == min(old @current + 1, caller_count - 1)
  }

  if @call().status != :waiting and not @is_last_call() { @current += 1 }
}
