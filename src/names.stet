// Invents names. Each kind is dealt from a shuffled deck, so no name is used twice in a library.
import random { Rng }
import ./library { Voice }
import ./subjects { Subject }

const women = """
  Ada Bernice Carla Connie Delia Dot Edie Faye Gloria Hattie Ines Iris June Kitty Lena Lorna Mavis
  Maxine Nell Odile Pearl Queenie Rita Rosa Sadie Tess Una Vera Wanda Yvonne Zelda
  """

const men = """
  Abe Barney Cal Clyde Desmond Earl Felix Gil Hank Ivor Jasper Kit Lloyd Marvin Ned Otis Percy
  Quentin Ray Rufus Sol Teddy Ulric Vince Walt Wesley Zeke Anton Boyd Cyrus
  """

const surnames = """
  Abara Alder Amory Ansell Arkwright Baptiste Barrow Bellamy Birch Blythe Bramble Calloway Carver
  Castell Chalk Conroy Crane Dacosta Dallow Darling Delacroix Dunne Eastman Ellery Esposito Fairley
  Falk Farrow Finch Flint Fontaine Gale Garrity Glass Goodall Greer Hale Halloran Harkness Hart
  Hollis Ibarra Inglis Ives Jarrow Jessop Joyner Kade Keane Kestrel Kowal Lacey Lark Laurent Lindqvist
  Loxley Maddox Marlowe Mendez Mercer Moss Nakano Navarro Nightly Noakes Novak Oakes Okafor Orchard
  Osei Paget Pell Penrose Pike Prior Quarles Quill Rahman Rainer Reyes Rook Rowntree Sable Santos
  Selby Shaw Sparrow Stroud Swann Tallis Tandy Thorne Tolliver Trent Underhill Upton Vale Vance Varga
  Vickers Voss Wade Warrick Webb Whitlock Wilder Winslow Wren Wyatt Yardley Yates York Zamora Zane
  Ashdown Beck Cobb Drury Emmet Frayne Gorman Hewitt Irving Judd Kirby Lowell Munro Nash Ormond Platt
  Radley Sayer Tate Usher Verity Walsh Brandt Corrigan Devlin Everly Foxe Grady Haddad Kerr Lomax
  Mabry Niven Odell Pryce Rudd Sinclair Teague Vidal Wolfe Ayres Bright Coyle Dove Ferris Gaines
  """

const band_adjectives = """
  Velvet Paper Electric Borrowed Midnight Tin Gentle Crooked Northern Lucky Sunday Marble Hollow
  Restless Copper Polite Spare Wayward Plastic Humble Neon Sleepy Distant Royal Accidental Wooden
  """

const band_nouns = """
  Herons Kettles Pilots Cousins Lanterns Umbrellas Bishops Magpies Tailors Satellites Ushers Otters
  Postmen Orchids Tenants Compasses Buttons Admirals Moths Strangers Ladders Dials Florists Badgers
  Arrows Lodgers
  """

const album_adjectives = """
  Late Second Quiet Open Small Bright Foreign Private Early Heavy Plain Golden Loose Northbound Fair
  Strange
  """

const album_nouns = """
  Hours Weather Rooms Country Mercies Company Water Windows Manners Avenues Promises Furniture Tides
  Errands
  """

// Each * stands for a word or a name.
const song_patterns = [
  "The Last *", "Goodbye, *", "* Blues", "My Old *", "Hey, *!", "Little *", "* Waltz", "Blue *",
  "That * Again", "Midnight *", "Sweet *", "* Serenade", "Lonesome *", "One More *", "Nobody's *",
  "* Lullaby", "Oh, *", "Sunday *",
]

const compilation_patterns = ["Best of *", "* Gold", "* Revisited", "Simply *"]

pub type Deck { cards: List<Text> }

pub fn Deck.new(take cards: List<Text>, edit rng: Rng) -> Deck {
  rng.shuffle(edit cards)
  Deck { cards }
}

pub fn Deck.deal(edit self) -> Text {
  @cards.pop() else panic("a deck has more names than the largest library needs")
}

pub fn pick<T: Copy>(edit rng: Rng, items: [T]) -> T {
  rng.choice(items) else panic("there's always something to choose from")
}

fn word_list(words: Str) -> List<Text> { words.words().map(word => "{word}") }

pub type Names { surnames: Deck, band_adjectives: Deck, band_nouns: Deck }

pub fn Names.new(edit rng: Rng) -> Names {
  Names {
    surnames: Deck(word_list(surnames), edit rng),
    band_adjectives: Deck(word_list(band_adjectives), edit rng),
    band_nouns: Deck(word_list(band_nouns), edit rng),
  }
}

pub fn Names.person(edit self, voice: Voice, edit rng: Rng) -> Text {
  first_names = word_list(if voice == :woman { women } else { men })
  "{pick(edit rng, first_names)} {@surnames.deal()}"
}

pub fn Names.band(edit self) -> Text { "The {@band_adjectives.deal()} {@band_nouns.deal()}" }

pub type Titles { songs: List<Deck>, albums: Deck }

pub fn Titles.new(edit rng: Rng) -> Titles {
  var songs = List<Deck>()
  for subject in Subject.all {
    words = word_list(subject.title_words)
    titles = song_patterns.flat_map(pattern => words.map(word => pattern.replace("*", word)))
    songs.push(Deck(titles, edit rng))
  }

  nouns = word_list(album_nouns)
  albums = word_list(album_adjectives).flat_map(first => nouns.map(noun => "{first} {noun}"))
  Titles { songs, albums: Deck(albums, edit rng) }
}

pub fn Titles.song(edit self, subject: Subject) -> Text { @songs[Int(subject)].deal() }

pub fn Titles.album(edit self) -> Text { @albums.deal() }

// An artist has one compilation at most, so these need no deck.
pub fn compilation_title(artist_name: Str, edit rng: Rng) -> Text {
  pick(edit rng, compilation_patterns).replace("*", artist_name.trim_prefix("The "))
}
