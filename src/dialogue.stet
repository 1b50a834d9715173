// Who rings in, and what's said on the air. A true detail and a wrong one are worded alike, so
// that a caller's manner never gives the mistake away.
import random
import ./calls { Slot, Status }
import ./details { Detail, Topic }
import ./library { Library, Pace, RecordingId, Sound }
import ./requests { Request, opening_count }
import ./shows { Move, caller_count }
import ./subjects { lyric }

pub table Caller | title: Str | job: Str           | occasion: Str {
  dennis         | "Dennis"   | "a night porter"   | "the summer I got married"
  marge          | "Marge"    | "a baker"          | "the winter we opened the shop"
  priya          | "Priya"    | "a night nurse"    | "the spring I left home"
  walter         | "Walter"   | "a beekeeper"      | "the year of the big swarm"
  joyce          | "Joyce"    | "a retired judge"  | "the summer I had a motorbike"
  tomasz         | "Tomasz"   | "a truck driver"   | "the fall I passed my test"
  bev            | "Bev"      | "a cab dispatcher" | "the winter the twins came"
  clement        | "Clement"  | "a piano tuner"    | "the spring I met Arthur"
  noreen         | "Noreen"   | "a ferry cook"     | "the summer we ran aground"
  hamish         | "Hamish"   | "a shepherd"       | "the winter of the deep snow"
  dolores        | "Dolores"  | "a dance teacher"  | "the year I won the cup"
  sid            | "Sid"      | "an insomniac"     | "the fall I broke my leg"
}

table greeting(caller: Caller) -> Str {
  :dennis  => "Quiet night in the lobby."
  :marge   => "I'm up to my elbows in dough."
  :priya   => "I have five minutes."
  :walter  => "Am I on? Is this it?"
  :joyce   => "I shall be brief."
  :tomasz  => "I've pulled over specially."
  :bev     => "Hold on, car nine. Hello!"
  :clement => "Forgive the hour."
  :noreen  => "Shout, I'm by the engine."
  :hamish  => "I'm ringing from the barn."
  :dolores => "Darling! At last!"
  :sid     => "It's kept me up all week."
}

table thanks(caller: Caller) -> Str {
  :dennis  => "That's it! I'm waking my wife."
  :marge   => "Oh, you angel. I'm sending buns."
  :priya   => "Yes! The whole ward's humming."
  :walter  => "Well I never. I must tell the bees."
  :joyce   => "I find in your favor."
  :tomasz  => "That's the one! Hear that horn?"
  :bev     => "All cars, turn your radios up!"
  :clement => "A shade flat, and quite perfect."
  :noreen  => "That's her! Free soup for life."
  :hamish  => "Aye. That's it. That's the one."
  :dolores => "Yes! I'm rolling up the rug."
  :sid     => "Oh, thank you. Now I can... zzz."
}

// Tonight's callers, in order.
pub fn cast(seed: u64) -> List<Caller> uses nothing {
  var rng = random.stream(seed, 1)
  rng.sample(Caller.all, caller_count)
}

pub table question(topic: Topic) -> Str {
  :subject => "What's it about?"
  :year    => "What year was it?"
  :artist  => "Who was it by?"
  :singer  => "Who was singing?"
  :voice   => "A man or a woman?"
  :genre   => "What sort of music?"
  :town    => "From what town?"
  :sleeve  => "What color sleeve?"
  :pace    => "Fast or slow?"
  :sound   => "Anything stand out?"
}

table pace_memory(pace: Pace) -> Str {
  :slow   => "It's a slow one, for the end of the night."
  :steady => "It goes at a steady walking pace."
  :fast   => "It's fast. You'd lose a shoe."
}

table sound_memory(sound: Sound) -> Str {
  :saxophone => "There's a great big saxophone solo."
  :whistling => "There's whistling in the middle."
  :harmonica => "It starts with a harmonica."
  :strings   => "The strings come in at the end."
  :organ     => "There's a wobbly organ all through it."
  :handclaps => "You have to do the handclaps."
  :flute     => "There's a little bit on the flute."
  :banjo     => "Somebody's let a banjo in."
}

fn memory(library: Library, caller: Caller, detail: Detail) -> Text {
  phrasings: List<Text> = match detail {
    :subject(subject) => [
      "I'm after that song about {subject.phrase}.",
      "Have you got the one about {subject.phrase}?",
      "There's this song about {subject.phrase}.",
    ]
    :year(year) => ["It came out {caller.occasion}, so {year}."]
    // Without "solo", this could be taken to fit what the same singer recorded with a band.
    :artist(artist) if library.artists[artist].is_solo() => ["It's a solo record by {artist.name}."]
    :artist(artist) => ["It's by {artist.name}, I'm certain.", "{artist.name} put it out."]
    :singer(singer) => ["That's {singer.name} singing.", "I'd know {singer.name}'s voice anywhere."]
    :voice(voice) => ["A {voice.name} sings it.", "It's a {voice.name}, with a lovely voice."]
    :genre(genre) => ["It's a {genre.name} number.", "You'd file it under {genre.name}."]
    :town(town) => ["The act came from {town.title}.", "It was an act from {town.title}."]
    :sleeve(sleeve) => [
      "The sleeve was {sleeve.name}.",
      "I can see the sleeve now, all {sleeve.name}.",
    ]
    :pace(pace) => [pace_memory(pace)]
    :sound(sound) => [sound_memory(sound)]
  }

  phrasings[Int(caller) % phrasings.size]
}

fn heard(notes: [Detail?], slot: Slot) -> Detail {
  notes[slot] else panic("whatever a caller has said is in the notes")
}

// What was said after the player's latest move, or at the start of the call if there's been none.
pub fn speech(
  library: Library,
  caller: Caller,
  notes: [Detail?],
  status: Status,
  latest: Move?,
) -> Text {
  words: Text = match latest {
    none => {
      memories = List.filled_by(opening_count, slot => memory(library, caller, heard(notes, slot)))
      "{greeting(caller)} {memories.join(" ")}"
    }
    some(:ask(slot)) => memory(library, caller, heard(notes, slot))
    some(:play(_)) if status == :delighted => thanks(caller)
    some(:play(id)) => "No, no. That's not the one, not {id.title} by {id.artist.name}."
    some(:let_go) => "Oh. Well, thanks for trying."
  }

  if status == :hung_up { "“{words} Oh, never mind.” Click." } else { "“{words}”" }
}

pub fn sung_line(library: Library, id: RecordingId) -> Text { "♪ {lyric(id.subject)} ♪" }

// Names the record that the caller wanted, and says where their mistake came from.
pub fn explanation(library: Library, caller: Caller, request: Request) -> Text {
  answer = request.answer
  cause = match request.mistake.source {
    :other_version(id) => {
      version = if id == answer.original { "original" } else { "cover" }
      "the {id.year} {version} by {id.artist.name}"
    }
    :former_band(id) => "{answer.singer.name}'s old band, {id.name}"
    :other_singer(id) => "the band with {id.name}, but this one has {answer.singer.name}"
    :track_beside(id) => "the track beside it, {id.title}"
    :reissue(id) => "its {id.year} reissue on {id.title}"
  }

  record = "It was {answer.title} by {answer.artist.name}, {answer.year}."
  "{record} Not “{request.mistake.detail.note(library)}”: {caller.title} was thinking of {cause}."
}
