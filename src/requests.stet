// Composes what a caller wants: a recording, and details of it with exactly one mistake.
import random { Rng }
import ./details { Detail, Topic, fact, fits, misses }
import ./library { Library, Recording, RecordingId }
import ./mistakes { Mistake, MistakeKind, comes_from_link, possible_mistakes }
import ./names { pick }

pub const detail_count = 6

// A caller offers this many details unasked. Each of the rest takes a question.
pub const opening_count = 3

// How many recordings may fit all but one of the opening details: enough that there's something to
// work out, and few enough to look through.
const fewest_suspects = 4
const most_suspects = 30

const attempts = 2000

pub data Request { answer: RecordingId, details: List<Detail>, mistake: Mistake }

// The answer fits all the details but one, and every other recording misses at least two.
pub spec fn has_one_answer(library: Library, request: Request) -> Bool {
  Int(request.answer) < library.recordings.size and every at, recording in library.recordings {
    missed = request.details.count(detail => not fits(recording, detail))
    if at == Int(request.answer) { missed == 1 } else { missed >= 2 }
  }
}

// The detail that the answer doesn't fit comes from one of the answer's links.
pub spec fn has_linked_mistake(library: Library, request: Request) -> Bool {
  answer = library.recordings.get(Int(request.answer)) else return false
  request.details.has(request.mistake.detail)
    and not fits(answer, request.mistake.detail)
    and comes_from_link(library, request.answer, request.mistake)
}

pub spec fn is_fair(library: Library, request: Request) -> Bool {
  request.details.size == detail_count
    and has_one_answer(library, request)
    and has_linked_mistake(library, request)
}

// Searches for a request with this kind of mistake, on a subject that no `earlier` one has. With
// `slips_early`, the mistake is among the opening details.
pub fn compose(
  library: Library,
  kind: MistakeKind,
  slips_early: Bool,
  earlier: [Request],
  edit rng: Rng,
) -> Request? {
  claim if result is some(request) { is_fair(library, request) }

  for _ in 0..attempts {
    answer = RecordingId(rng.below(library.recordings.size))
    recording = library.recordings[answer]
    possible = possible_mistakes(library, answer, kind)
    if possible.is_empty() { continue }

    mistake = possible[rng.below(possible.size)]
    details = recall(recording, mistake.detail, slips_early, edit rng)
    if earlier.any(
      other => other.details[0] == details[0] or other.answer.subject == recording.subject
    ) {
      continue
    }

    if not is_intriguing(library, details[..opening_count]) { continue }

    request = Request { answer, details, mistake }
    if is_solvable(library, request) { return request }
  }

  none
}

// Chooses the details, in the order that they'd be heard. A caller always begins with the subject.
fn recall(recording: Recording, wrong: Detail, slips_early: Bool, edit rng: Rng) -> List<Detail> {
  // Someone who can name the singer or the act wouldn't also be vague about them.
  var topics: List<Topic> = [:year, :genre, :sleeve, :pace, :sound]
  for pair in [[Topic.singer, Topic.voice], [Topic.artist, Topic.town]] {
    topics.push(if pair.has(wrong.topic()) { wrong.topic() } else { pick(edit rng, pair) })
  }

  topics =
    [Topic.subject] + rng.sample(topics.filter(topic => topic != wrong.topic()), detail_count - 1)
  var details = topics.map(topic => fact(recording, topic))
  position = if wrong is :subject(_) {
    0
  } else if slips_early {
    rng.between(1, opening_count - 1)
  } else {
    rng.between(opening_count, detail_count - 1)
  }

  details[position] = wrong
  details
}

fn is_intriguing(library: Library, opening: [Detail]) -> Bool {
  suspects = library.recordings.count(recording => misses(recording, opening) <= 1)
  fewest_suspects <= suspects <= most_suspects
}

fn is_solvable(library: Library, request: Request) -> Bool {
  claim if result {
    request.details.size == detail_count and has_one_answer(library, request)
  }

  claim if result { request.details.has(request.mistake.detail) }

  answer = library.recordings[request.answer]
  if request.details.size != detail_count or not request.details.has(request.mistake.detail) {
    return false
  }

  if misses(answer, request.details) != 1 { return false }
  for id: RecordingId, other in library.recordings {
    if id != request.answer and misses(other, request.details) < 2 { return false }
  }

  true
}
