# The Request Line

You host a late-night radio show. Eight callers each want a record, and each remembers it with one
detail wrong. Search the station's invented library of about 600 recordings, follow the links
between them to work out what the caller has mixed up, and play the right one.

    stet build              # writes tmp/main
    tmp/main                # a new show
    tmp/main --seed 1       # the same show every time

It needs a terminal of at least 80 by 24. In a smaller one, the top line says so, and the keys still
work. An offer gets its room before the call and the library do. From 40 by 8 up, every offer shows
whole, and from 30 by 5 up, at least its start and "y/n" do. Below that, `y` may accept an offer
that you can't see.

## How to play
A caller has six details, and offers three. Only the right recording fits five of the six. The
wrong detail belongs to another version of the song, the singer's former band, the band's other
singer, the track beside it on its first album or a reissue. A recording's year and sleeve are those
of its first album. A reissue's are a mistake that a caller can make, and never a fit.

Each row of the library has a ✓ or a ✗ for each detail that you've heard. Browsing is free. A caller
has 5 ♥ of goodwill, and at none they hang up. Asking the year, the act or the singer costs 2 ♥, any
other question 1 ♥, and a wrong record 2 ♥. The notes show each question's price. Until you've
played a wrong record, a question never takes the last ♥, so a caller's third may cost less than
usual, or nothing. The right record wins 200 listeners for each ♥ that's left, and losing a caller
loses 100.

The Suspects shelf lists the recordings that miss at most one detail that you've heard, whatever the
filters. Cross off those that you've ruled out, and they're marked ⊘. When you see what the caller
is thinking of, name it as the mix-up. It's right if it has the caller's wrong detail and is, to the
right recording, another version of the song, a band that the singer had left, another of the band's
singers, the track just before or after on its first album, or a compilation that has it. Playing
the right record with a right mix-up named wins 200 more listeners, and a wrong mix-up costs
nothing. A perfect show ends with 10,600.

| Key | What it does |
|-|-|
| 1 to 6 | Filters by that detail, or asks for it if you haven't heard it |
| ↑ ↓ PgUp PgDn Home End | Selects a row |
| Enter or →, Esc or ← | Follows a link, goes back |
| Backspace or Ctrl-H | Deletes the last character while you type a search, and otherwise goes back |
| Tab | Goes round the recordings, artists, albums, singers and suspects |
| s | Goes straight to the suspects |
| x | Crosses off the recording that `p` would take, or restores it |
| m | Names the selected entry as the mix-up, or withdraws it |
| f, c, / | Chooses any filter, clears the filters, finds by a name that you type or paste |
| p, g, n | Plays a recording, gives up on the caller, takes the next call |
| y | Confirms a question, a record, giving up or quitting. Any other key cancels |
| ?, q | Shows the help, quits |

A search ignores the case of A to Z, and spaces at either end. It takes ‘ and ’ for a straight
apostrophe, and a no-break space for a space.

Esc and another key within 50 ms can't be told from Alt, so they do no more than cancel an offer.
A key that the game doesn't know does the same, though a byte that isn't UTF-8, such as a Latin-1
"é", may take a second or the next key to be noticed. The game can't notice a key that the terminal
keeps to itself or sends nothing for, such as Shift alone, or one that it sends as a report of the
focus, the cursor or the mouse. Those leave an offer standing.

For a first call, try seed 1. Press Enter, and then `s`. The first suspect fits everything, but it's
a cover, so press `m` to name it. Move down to its original, and press `p` and `y`.

## What's proved
The proofs are about the game's rules. Getting each key from the terminal to those rules is only
tested. So is drawing the screen, including the highlighted row, the offers, the prices and the
tally. The proofs don't rule out a crash or a hang.

- **Keys.** No key but a `y` to an offer changes any call, so browsing is free. While you browse, a
  number, `p` or `g` offers its own move if that can be made, and `y` makes that move and no other.
  Any other key that reaches the game cancels the offer, and so does selecting another record while
  one is on offer.
- **What `p` takes** is the selected recording, or else the one whose page is open, and otherwise
  none, on any page and however you got there.
- **Suspects.** The shelf has just the recordings that fit the search and miss at most one heard
  detail, whatever the filters. The record that the caller wants is always there, unless the search
  hides it. Their order, the counts and where the selection goes are only tested.
- **Crossing off and naming.** While a caller is on the line and you're browsing, `x` crosses off or
  restores just the record that `p` would offer, and `m` names or withdraws just the selected entry.
  No other key changes either, except that taking the next call clears both. That a wrong record is
  crossed off for you is only tested.
- **The bonus** is won by playing the right record while a right mix-up is named, and in no other
  way. Every call has a right mix-up.
- **Pastes, Backspace and Ctrl-H** never cost goodwill, confirm an offer, change a call, cross off
  or name. While you type a search, a paste can change only the search and the selection. Anywhere
  else it only cancels an offer. This needs a terminal that marks its pastes ("bracketed paste"), as
  most do. In any other, pasted text acts as keys. Which text a paste adds, and that Ctrl-H does
  just what Backspace does, are only tested.
- **Goodwill** is spent only on questions and wrong records, and never twice on the same one.
  Questions alone never make a caller hang up. Nothing changes a call that's over.
- **Prices.** Asking the year, the act or the singer costs 2 ♥, any other question 1 ♥, and a detail
  that you've heard nothing. The one exception is a third question that would take the last ♥ when
  you've played no wrong record. Its price is cut to leave 1 ♥, so it may be free. You pay a
  question's price, or all that's left if that's less.
- **Warnings.** A caller hangs up only after an offer that the game had marked as a risk. It marks
  no question or wrong record that would leave them on the line. That a marked offer says "they'll
  hang up", and warns alike for the right record and a wrong one, is only tested.
- **Turns.** Callers come one at a time, with none skipped. Only `n` brings on the next, once a call
  is over, and the closing tally waits for all eight.
- **The tally** is exactly 1,000, plus 200 for each ♥ that a delighted caller had left and 200 for
  each call that won the bonus, less 100 for each caller lost. While a caller is on the line, the
  right record raises it. No other move does.
- **Mistakes.** Each comes from another version of the song, a band that the singer had left, the
  band's other singer, the track just before or after on its first album, or a compilation that has
  it. One or two links lead there from the right recording's page, and that entry gets a ✓ for the
  wrong detail. The links' labels, and that Enter is what follows one, are only tested.
- **Marks and filters.** A recording gets a ✓ for each heard detail that it fits and a ✗ for each
  that it doesn't. The shelf of recordings has just those that fit every filter and the search.
  "Fits" means the same here as it does for the right record. Choosing a filter with `f`, the counts
  and the shelves of artists, albums and singers are only tested.
- **Searches.** A recording fits a search that's plain ASCII, with no space at either end, just if
  its title has that text, whatever the case. What else a search forgives is only tested.
- **Secrets.** While a caller is on the line, the game tells you only what they've said, which
  questions are left and which of the records that you've played were wrong. Nothing else gives away
  the answer, an unheard detail, which detail is wrong, what later callers want, or whether a
  crossing-off or a mix-up is right. The proof doesn't cover what you could guess from how puzzles
  are made, such as that no caller is wrong about the tempo.
- **The library.** Each recording's singer was singing for that act in that year, each cover is
  later than its original, and a recording's facts agree with its album's, act's and singer's.
- **Seeds.** No key changes the library, the callers or a request, and making a show reads no clock,
  file or other input but its seed.

## What's checked as it runs
Each request is tried against the whole library as it's made: its answer must miss exactly one
detail, and every other recording at least two. It's proved that no caller gets on the air without
passing that check. That the search for such requests finishes is only tested.

## What's only tested
- The rest of the library's consistency: unique names, careers that don't overlap, a cover's title
  and subject, and each album's tracks.
- How the callers are lined up, that their six details are on six topics, that their words match the
  notes, and the screens. A simulated player who knows only what the screen says never plays a wrong
  record.
- That the help's rules on the mix-up and on reissues are the game's.
- That the drawing keeps secrets. A show is played beside a twin whose callers want other records,
  and their screens are compared.
- The warning on a small terminal, how much of an offer shows there, that keys work at any size, and
  that a resize never costs goodwill, confirms an offer or changes a call.
- That a seed gives the same show from one version to the next. src/golden/seed_1.txt has seed 1's
  callers and their answers, and five seeds' libraries and callers are pinned by a hash.
