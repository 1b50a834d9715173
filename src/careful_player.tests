// A player who knows only what the screen says, and follows the links as the help tells them to.
import ./calls { Call }
import ./details { Detail }
import ./entries { Entry }
import ./library { Library, RecordingId }
import ./shows { Show, caller_count }

// The entries that the help says a mistake may come from.
fn leads(library: Library, id: RecordingId) -> List<Entry> {
  Entry.recording(id).links(library).flat_map(link => {
    onward = link.entry.links(library)
    kept = match link.relation {
      "Singer" | "Artist" => onward.filter(next => next.relation == "Vocals")
      "Album" => onward.filter(next => next.relation.starts_with("Track"))
      else => [link]
    }

    kept.map(next => next.entry)
  })
}

fn suspects(library: Library, heard: [Detail]) -> List<RecordingId> {
  library.recordings_where(_ => true).filter(id => {
    match heard.filter(detail => Entry.recording(id).agrees_with(library, detail) == false) {
      [] => heard.size < 6
      [wrong] => leads(library, id).any(lead => lead.agrees_with(library, wrong) == true)
      else => false
    }
  })
}

// Asks until one suspect is left, and plays it.
fn play_carefully(seed: u64) -> List<Call> {
  var show = Show(seed)
  for _ in 0..caller_count {
    for slot in 3..=6 {
      if suspects(show.library.value, show.call().notes().filter_map(note => note)) is [only] {
        show.make(:play(only))
        break
      }

      show.make(:ask(slot))
    }

    show.take_next_call()
  }

  show.calls
}

test "following links never leads to a wrong record" (seed: u64) {
  set_time_limit(120s)
  for call in play_carefully(seed) {
    expect call.status == :delighted and call.wrong_records.is_empty()
  }
}

test "most calls take a question, and few take every question" {
  var by_questions = [0; 4]
  for seed in 0..25 {
    for call in play_carefully(u64(seed)) { by_questions[call.asked.size] += 1 }
  }

  // Of these 200 calls, some can be solved from the opening alone.
  expect 20 <= by_questions[0] <= 60 and by_questions[3] <= 50
}
