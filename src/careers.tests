test "no two people or artists share a name" (seed: u64) {
  library = invent(random.new(seed))
  expect Set.of(library.people.map(person => person.name)).size == library.people.size
  expect Set.of(library.artists.map(artist => artist.name)).size == library.artists.size
}

test "nobody is in two places at once" (seed: u64) {
  library = invent(random.new(seed))
  for person: PersonId, _ in library.people {
    career = library.career(person)
    expect career.size >= 1
    for at in 1..career.size { expect career[at - 1].1.last_year < career[at].1.first_year }
  }
}

test "a band changes its singer, and the one who left sings somewhere else" (seed: u64) {
  library = invent(random.new(seed))
  for artist in library.artists.filter(artist => not artist.is_solo()) {
    [founder, successor] = artist.singers() else panic("a band has two singers")
    expect founder.person != successor.person and successor.first_year == founder.last_year + 1
    expect library.career(founder.person).size == 2
  }
}

test "a solo act goes by the singer's name" (seed: u64) {
  library = invent(random.new(seed))
  for artist in library.artists.filter(artist => artist.is_solo()) {
    expect artist.name == library.people[artist.lineup[0].person].name
  }
}

test "the decks are large enough for a library of newcomers alone" {
  var rng = random.new(1)
  var names = Names(edit rng)
  for _ in 0..band_count {
    expect names.band().starts_with("The ")
    for _ in 0..5 { expect names.person(:woman, edit rng).contains(" ") }
  }
}
