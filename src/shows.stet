// One night's show: the library, the callers in turn, and the listener tally.
import random { Rng }
import ./calls { Call, Slot, full_goodwill, listeners_per_goodwill }
import ./discography { invent_library }
import ./library { Library, RecordingId }
import ./mistakes { Mixup }
import ./requests { Request, compose, is_fair }

pub const caller_count = 8
pub const opening_listeners = 1000
pub const best_tally = opening_listeners + caller_count * full_goodwill * listeners_per_goodwill

// What the player can do to the current call.
pub type Move = ask(Slot) | play(RecordingId) | let_go

pub type Show {
  pub readonly seed: u64,
  // It's frozen because the interface copies its state at each key.
  pub readonly library: Frozen<Library>,
  pub readonly calls: List<Call>,
  pub readonly current: Size = 0,
}
  claim @calls.size == caller_count and @current < caller_count

  // Every request has one answer, and a mistake that comes from a link.
  claim every call in @calls { is_fair(@library.value, call.request) }

// It uses no port, so the seed is all that the show can depend on.
pub fn Show.new(seed: u64) -> Show uses nothing {
  var rng = random.new(seed)

  // A library that lacks a fair request of some kind is replaced by the seed's next one.
  loop {
    library = invent_library(edit rng)
    if line_up_callers(library, edit rng) is some(calls) {
      return Show { seed, library: Frozen.of(library), calls }
    }
  }
}

fn line_up_callers(library: Library, edit rng: Rng) -> List<Call>? {
  claim if result is some(calls) {
    calls.size == caller_count and every call in calls { is_fair(library, call.request) }
  }

  // The first caller teaches the game with a cover. Every kind of mistake follows.
  var later = Mixup.all[..] + [Mixup.other_version, Mixup.former_band]
  rng.shuffle(edit later)
  mixups = [Mixup.other_version] + later

  var requests = List<Request>()
  for turn in 0..caller_count {
    slips_early = turn == 0 or rng.below(4) > 0
    requests.push(try compose(library, mixups[turn], slips_early, requests, edit rng))
  }

  requests.map(request => Call(request))
}

pub fn Show.call(self) -> read Call { @calls[@current] }

pub fn Show.is_last_call(self) -> Bool { @current == caller_count - 1 }

pub fn Show.listeners(self) -> Int { opening_listeners + @calls.sum(call => call.listeners()) }

pub fn Show.make(edit self, move: Move) {
  // Only the caller on the air is affected, and nobody's request ever changes.
  claim @current == old @current and identical(@library, old @library)
  claim every at, call in @calls {
    call.request == (old @calls)[at].request and (at == @current or call == (old @calls)[at])
  }

  // Nothing but the right record raises the tally.
  claim if move != :play((old self).call().request.answer) {
    @listeners() <= (old self).listeners()
  }

  // The right record always raises it, while the caller is still on the line.
  claim if (old self).call().status == :waiting
      and move == :play((old self).call().request.answer) {
    @listeners() > (old self).listeners()
  }

  edit call = @calls[@current]
  match move {
    :ask(slot) => call.ask(slot)
    :play(id) => call.play(id)
    :let_go => call.let_go()
  }
}

// Takes the next call, if this one is over and there's another.
pub fn Show.take_next_call(edit self) {
  claim identical(@calls, old @calls) and identical(@library, old @library)

  if @call().status != :waiting and not @is_last_call() { @current += 1 }
}
