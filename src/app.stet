// The state of the interface, and what each key does to it. Moving the selection is left to the
// list that's on the screen.
import extra/tui { Key }
import ./browser { Browser, Shelf }
import ./shows { Show }

pub type Mode = browsing | searching | quitting

pub type App {
  pub readonly show: Show,
  pub readonly browser: Browser,
  pub readonly mode: Mode = :browsing,
}

pub fn App.new(seed: u64) -> App { App { show: Show(seed), browser: Browser() } }

pub fn App.select(edit self, row: Size) { @browser.select(row) }

// Returns false for a key that means nothing here.
pub fn App.press(edit self, key: Key) -> Bool {
  match @mode {
    :browsing => @press_browsing(key)
    :searching => @press_searching(key)
    :quitting => true
  }
}

fn App.press_browsing(edit self, key: Key) -> Bool {
  match key {
    :enter | :right => @browser.follow(@show.library.value)
    :escape | :left | :backspace => @browser.go_back()
    :tab => @browser.open_shelf(Shelf.all[(Int(@browser.shelf) + 1) % Shelf.all.size])
    :char('f') => if @browser.here.page != :topics { @browser.open(:topics) }
    :char('c') => @browser.clear_filters()
    :char('/') => @mode = :searching
    :char('q') => @mode = :quitting
    else => return false
  }

  true
}

fn App.press_searching(edit self, key: Key) -> Bool {
  var search = @browser.here.search
  match key {
    :char(typed) => search.push_char(typed)
    :backspace => _ = search.pop()
    :escape => (search, @mode) = ("", :browsing)
    :enter => @mode = :browsing
    else => return false
  }

  if search != @browser.here.search { @browser.search_for(search) }
  true
}
