// Players pass seeds on, so a seed has to give the show that it always has. If one of these tests
// fails, a change has altered what the seeds give.
import codec
import sha256
import ./app { App }
import ./dialogue { explanation, question, speech }
import ./fixtures { all_entries }
import ./library { Library }

const seed_one: [u8] = embed "golden/seed_1.txt"

// All that each caller says when every question is asked, and what turns out to be the answer.
fn transcript(app: App) -> Text {
  library = app.show.library.value
  var parts = List<Text>()
  for turn, call in app.show.calls {
    caller = app.callers[turn]
    notes = call.request.details.map(detail => some(detail))
    var part = "{caller.title}, {caller.job}: {speech(library, caller, notes, :waiting, none)}\n"
    for slot in 3..6 {
      asked = question(call.request.details[slot].topic())
      part.add("{asked} {speech(library, caller, notes, :waiting, :ask(slot))}\n")
    }

    parts.push("{part}{explanation(library, caller, call.request)}\n")
  }

  parts.join("\n")
}

// Every entry's page, with its links.
fn catalog(library: Library) -> Text {
  var pages = ""
  for entry in all_entries(library) {
    pages.add("{entry.title(library)}: {entry.description(library)}\n")
    for link in entry.links(library) {
      pages.add("{link.relation}: {link.entry.title(library)}, {link.years}\n")
    }
  }

  pages
}

fn fingerprint(seed: u64) -> Text {
  app = App(seed)
  codec.hex(sha256.sha256(catalog(app.show.library.value) + transcript(app))[..8])
}

test "seed 1's callers say what they always have" {
  expect transcript(App(1)) == seed_one.utf8_lossy()
}

test fingerprint {
  0                          => "45144ca7000e7bf0"
  1                          => "1721540cc8babad5"
  2                          => "b096f7d878d5adf5"
  999_999                    => "3007c96729645823"
  18_446_744_073_709_551_615 => "34f274e7a20af5ce"
}
