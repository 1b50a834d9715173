// The state of the interface, and what each key does to it. Moving the selection is left to the
// list that's on the screen.
import extra/tui { Event, Key }
import ./browser { Browser, Shelf, lists, sought }
import ./calls { Slot, notes_add_no_misses }
import ./dialogue { Caller, cast }
import ./entries { Entry }
import ./library { RecordingId }
import ./shows { Move, Show, caller_count, is_same_show, judges, show_takes_move }

// Whatever costs goodwill or ends the show is offered first, and done only if y is pressed.
pub type Offer = move(Move) | quit

pub type Mode = help | browsing | searching | offering(Offer) | tally | quitting

pub type App {
  pub readonly show: Show,
  pub readonly callers: List<Caller>,
  pub readonly browser: Browser,
  pub readonly mode: Mode = :help,
  // The player's latest move in this call, which is what the caller is responding to.
  pub readonly latest: Move? = none,
  // The recordings that the player has crossed off with x in this call. The desk adds the wrong
  // records to these.
  pub readonly crossed_by_hand: List<RecordingId> = [],
  // What the player says that the caller is thinking of. It isn't judged until the call is won.
  pub readonly named: Entry? = none,
  // Why the last key did nothing, if that isn't obvious.
  pub readonly notice: Text = "",
}
  // No move is offered once the call is over.
  claim if @mode is :offering(:move(_)) { @show.call().status == :waiting }

  // The record on offer is the one that p would take now, however the selection is moved.
  claim if @mode is :offering(:move(:play(id))) {
    @browser.recording_in_hand(@show.library.value) == id
  }

  // The caller only ever answers a question that's been paid for.
  claim if @latest is some(:ask(slot)) { @show.call().has_heard(slot) }

  // The suspects go by what's been heard of this call.
  claim @browser.heard == @show.call().heard()

  // The tally waits for every caller.
  claim if @mode == :tally {
    every call in @show.calls { call.status != :waiting }
  }

  // Whatever is pressed, the library, the callers and their requests are those of the seed.
  claim every method { is_same_show(old @show, @show) and @callers == old @callers }

spec fn is_number_of(slot: Slot, key: Key) -> Bool {
  key is :char(digit) and Int(digit) == Int('1') + slot
}

// The move that the help says a key offers, if that move can be made now.
spec fn offers(app: App, key: Key, move: Move) -> Bool {
  call = app.show.calls[app.show.current]
  app.mode == :browsing and call.status == :waiting and match move {
    :ask(slot) => is_number_of(slot, key) and not call.has_heard(slot)
    :play(id) => key == :char('p')
      and app.browser.recording_in_hand(app.show.library.value) == id
      and not call.wrong_records.has(id)
    :let_go => key == :char('g')
  }
}

pub fn App.new(seed: u64) -> App uses nothing {
  claim result.show.seed == seed and result.show.current == 0

  App.of(Show(seed))
}

// Starts the game on a given show, so that a test can play one that `Show.of` made.
pub fn App.of(take show: Show) -> App {
  App { callers: cast(show.seed), browser: Browser(show.call().heard()), show }
}

pub fn App.caller(self) -> Caller { @callers[@show.current] }

pub fn App.select(edit self, row: Size) {
  claim identical(@show, old @show)

  // The mouse can move the selection while an offer stands.
  if row == @browser.here.selected { return }
  @cancel_offer()
  @browser.select(row)
}

// Takes each key and paste as it comes from the terminal. Returns false to pass it on.
pub fn App.handle(edit self, event: Event) -> Bool uses nothing {
  // No offer outlasts the next thing that's typed, whatever is held with it.
  claim if old @mode is :offering(_) { @mode is not :offering(_) }

  // Only a plain character can cost goodwill, accept an offer or change a call, so no paste or
  // Backspace does.
  claim if event is not :key(:char(_), :plain) {
    identical(@show, old @show)
      and (@mode == :quitting) == (old @mode == :quitting)
      and @crossed_by_hand == old @crossed_by_hand
      and @named == old @named
  }

  // A search takes a paste, which changes only the search and the selection. Anything else but a
  // plain key or Ctrl-H can at most cancel an offer, and is passed on, so Ctrl-C still quits.
  claim if event is :paste(_) and old @mode == :searching {
    result
      and identical(self, App { ..old self, browser: @browser })
      and @browser.here.page == old @browser.here.page
      and @browser.history == old @browser.history
      and @browser.shelf == old @browser.shelf
      and @browser.filters == old @browser.filters
  } else if event is not :key(_, :plain) | :key(:char('h'), :ctrl) {
    not result
      and identical(self, App { ..old self, mode: @mode })
      and @mode == if old @mode is :offering(_) { :browsing } else { old @mode }
  }

  match event {
    :key(key, :plain) => @press(key)
    :key(:char('h'), :ctrl) => @press(:backspace)  // Some terminals send Backspace this way.
    :paste(text) if @mode == :searching => {
      @paste_into_search(text)
      true
    }
    else => {
      @cancel_offer()
      false
    }
  }
}

fn App.cancel_offer(edit self) {
  if @mode is :offering(_) { @mode = :browsing }
}

// Returns false for a key that means nothing here.
pub fn App.press(edit self, key: Key) -> Bool uses nothing {
  // Browsing is free: no call changes unless the player says yes to an offer.
  claim if not (old @mode is :offering(:move(_)) and key == :char('y')) {
    identical(@show.calls, old @show.calls)
  }

  // A move is on offer just when this key asked for it, so any other key cancels an offer.
  claim every move: Move {
    (@mode == :offering(:move(move))) == offers(old self, key, move)
  }

  // No notice hides an offer.
  claim if @mode is :offering(_) { @notice == "" }

  // y makes the move that was offered, and that's what the caller responds to.
  claim if old @mode is :offering(:move(move)) and key == :char('y') {
    show_takes_move(old @show, move, @show) and @latest == move
  }

  // A call is won with a true verdict on the mix-up that's named at that moment.
  claim if (old @show).call().status == :waiting and @show.call().status == :delighted {
    judges(@show.library.value, @show.call(), old @named)
  }

  // Only x crosses off or restores, and only the record that p would offer.
  claim if @show.current == old @show.current {
    every id: RecordingId {
      (@crossed_by_hand.has(id) != (old @crossed_by_hand).has(id))
        == (key == :char('x') and offers(old self, :char('p'), :play(id)))
    }
  }

  // Only m changes the mix-up. It names the selected entry, or withdraws it if it's named already.
  claim if @show.current == old @show.current {
    if old @mode == :browsing
        and key == :char('m')
        and @show.call().status == :waiting
        and (old @browser).selected_row(@show.library.value) is some(:link(link)) {
      if old @named == link.entry { @named is none } else { @named == link.entry }
    } else {
      @named == old @named
    }
  }

  // Each caller starts with nothing crossed off or named.
  claim if @show.current != old @show.current { @crossed_by_hand.is_empty() and @named is none }

  // Only n moves on, and only from a call that's over, to the next caller or else to the tally.
  claim if old @mode == :browsing and key == :char('n') and (old @show).call().status != :waiting {
    if old @show.current == caller_count - 1 {
      @mode == :tally
    } else {
      @show.current == old @show.current + 1 and @latest is none and @browser.filters.is_empty()
    }
  } else {
    @show.current == old @show.current
  }

  // A detail's number turns its filter on or off, once it's been heard.
  claim every slot: Slot {
    if old @mode == :browsing and is_number_of(slot, key) and (old @show).call().has_heard(slot) {
      detail = (old @show).call().request.details[slot]
      @browser.filters.has(detail) == not (old @browser.filters).has(detail)
    }
  }

  // No single key ends a show that's under way.
  claim if @mode == :quitting {
    old @mode is :tally | :quitting or (old @mode == :offering(:quit) and key == :char('y'))
  }

  @notice.clear()
  match @mode {
    :help => @mode = if key == :char('q') { :offering(:quit) } else { :browsing }
    :tally => if key == :char('q') { @mode = :quitting }
    :browsing => return @press_on_air(key) or @press_browsing(key)
    :searching => return @press_searching(key)
    :offering(offer) => if key == :char('y') { @accept(offer) } else { @mode = :browsing }
    :quitting => {}
  }

  true
}

fn App.press_on_air(edit self, key: Key) -> Bool {
  proved require @mode == :browsing

  is_waiting = @show.call().status == :waiting
  match key {
    :char(digit) if digit is '1'..='6' => @use_note(Int(digit) - Int('1'))
    :char('p') if is_waiting => @offer_to_play()
    :char('x') if is_waiting => @toggle_crossing()
    :char('m') if is_waiting => @toggle_mixup()
    :char('g') if is_waiting => @mode = :offering(:move(:let_go))
    :char('n') if not is_waiting => @move_on()
    :char('?') => @mode = :help
    :char('q') => @mode = :offering(:quit)
    else => return false
  }

  true
}

// Filters by a detail that's been heard, or else offers to ask for it.
fn App.use_note(edit self, slot: Slot) {
  proved require @mode == :browsing

  match @show.call().notes()[slot] {
    some(detail) => @browser.toggle_filter(detail)
    none => @mode = :offering(:move(:ask(slot)))
  }
}

// The recording that p and x take. If there's none, or it's been played, the notice says so.
fn App.take_recording(edit self) -> RecordingId? {
  match @browser.recording_in_hand(@show.library.value) {
    none => @notice = "Select a recording first."
    some(id) if not @show.call().can_play(id) => @notice = "You've already played that one."
    some(id) => return id
  }

  none
}

fn App.offer_to_play(edit self) {
  if @take_recording() is some(id) { @mode = :offering(:move(:play(id))) }
}

fn App.toggle_crossing(edit self) {
  id = @take_recording() else return
  if @crossed_by_hand.has(id) {
    @crossed_by_hand.retain(other => other != id)
  } else {
    @crossed_by_hand.push(id)
  }
}

fn App.toggle_mixup(edit self) {
  match @browser.selected_row(@show.library.value) {
    some(:link(link)) => @named = if @named == link.entry { none } else { link.entry }
    else => @notice = "Select an entry first."
  }
}

fn App.accept(edit self, offer: Offer) {
  proved require @mode == :offering(offer)

  :move(move) = offer else {
    @mode = :quitting
    return
  }

  @show.make(move, @named)
  @browser.hear(@show.library.value, @show.call().heard())
  @latest = move
  @mode = :browsing

  // Once a call is over, the record is laid open, so that its links can be followed.
  if @show.call().status != :waiting {
    @browser.open(@show.library.value, :entry(:recording(@show.call().request.answer)))
  }
}

fn App.move_on(edit self) {
  proved require @show.call().status != :waiting

  if @show.is_last_call() {
    @mode = :tally
    return
  }

  @show.take_next_call()
  @browser = Browser(@show.call().heard())
  @latest = none
  @crossed_by_hand.clear()
  @named = none
}

fn App.press_browsing(edit self, key: Key) -> Bool {
  proved require @mode == :browsing

  match key {
    :enter | :right => @browser.follow(@show.library.value)
    :escape | :left | :backspace => @browser.go_back(@show.library.value)
    :tab => @browser.open_shelf(Shelf.all[(Int(@browser.shelf) + 1) % Shelf.all.size])
    :char('s') => @browser.open_shelf(:suspects)
    :char('f') => if @browser.here.page != :topics { @browser.open(@show.library.value, :topics) }
    :char('c') => @browser.clear_filters()
    :char('/') => @mode = :searching
    else => return false
  }

  true
}

fn App.press_searching(edit self, key: Key) -> Bool {
  proved require @mode == :searching

  var search = @browser.here.search
  match key {
    :char(typed) => search.push_char(typed)
    :backspace => _ = search.pop()
    :escape => (search, @mode) = ("", :browsing)
    :enter => @mode = :browsing
    else => return false
  }

  if search != @browser.here.search { @browser.search_for(search) }
  true
}

fn App.paste_into_search(edit self, text: Str) {
  proved require @mode == :searching

  added = Text.from_chars(text.chars.filter(char => not char.is_unsafe_to_print()))
  if not added.is_empty() { @browser.search_for(@browser.here.search + added) }
}

// The record that the caller wants is always on the Suspects shelf, unless the search hides it.
pub proof fn answer_is_a_suspect(app: App) {
  require app.browser.here.page == :shelf(:suspects)

  spec library = app.show.library.value
  spec answer = app.show.call().request.answer
  claim if app.browser.rows(library) returns rows {
    lists(rows, :recording(answer))
      == library.recordings[answer].title.lower_ascii().contains(sought(app.browser.here.search))
  }

  notes_add_no_misses(
    library.recordings[answer],
    app.show.call().notes(),
    app.show.call().request.details,
  )
}
