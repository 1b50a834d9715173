# The Request Line

The Request Line is a puzzle game for the terminal, in which you host a late-night radio show. Eight
callers each want a record, and each remembers it with one detail wrong. You search the station's
invented library of about 600 recordings, work out what the caller has mixed up, and play the right
one to win listeners.

## Your first call
Build the game, and start it in a terminal of at least 80 by 24:

    stet build
    tmp/main --seed 1

The same seed always gives the same show. Leave out `--seed` to get a new one.

1. Press Enter to leave the help. Walter, a beekeeper, wants a song about a coal mine, in a green
   sleeve, from 1970.
2. Press `s` to see the ten suspects. The first, Canary Blues by The Paper Badgers, has a ✓ for all
   three details. But it's a cover, and Walter has given you its year by mistake.
3. Press `m` to name it as his mix-up. The call now shows "Your mix-up: Canary Blues by The Paper
   Badgers".
4. Press ↓ to select the original, from 1967, which has a ✗ for the year.
5. Press `p`. The game asks "Play Canary Blues by The Wooden Postmen?"
6. Press `y`. Walter is delighted, and you go from 1,000 listeners to 2,200.

Then press `n` to take the next call, or `q` and `y` to leave.

## How to play
A caller has six details. They tell you three, and you can ask for the rest. Only the right
recording fits five of the six. The wrong detail comes from one of five links to that recording:

- another version of the song
- a band that its singer had left
- another of its band's singers
- the track just before or after it on its first album
- a reissue, which is a compilation that has it

A recording's year and sleeve are those of its first album. A reissue's are a mistake that a caller
can make, and never a fit.

**Browsing is free.** Each row of the library has a ✓ or a ✗ for each detail that you've heard. The
Suspects shelf lists the recordings that miss at most one of those, whatever the filters. You can
cross off those that you've ruled out, and they're marked ⊘. A search by name ignores the case of A
to Z, and spaces at either end. It takes ‘ and ’ for a straight apostrophe, and a no-break space for
a space.

**Questions and wrong records cost goodwill.** Each caller has 5 ♥ of their own. At none they hang
up, and the show goes on. Asking the year, the act or the singer costs 2 ♥, any other question 1 ♥,
and a wrong record 2 ♥. The notes show each question's price. Until you've played a wrong record, a
question never takes the last ♥, so the price of a caller's third may be cut to 1 ♥ or to nothing.
The game offers each move before it makes it, and warns you if the caller could hang up.

**The right record wins listeners,** 200 for each ♥ that's left. You win 200 more if you've named a
right mix-up, which is any entry that has the wrong detail and is one of the five links. A wrong
mix-up costs nothing, and losing a caller loses 100. You begin with 1,000 listeners, and a perfect
show ends with 10,600.

| Key | What it does |
|-|-|
| 1 to 6 | Filters by that detail, or asks for it if you haven't heard it |
| ↑ ↓ PgUp PgDn Home End | Selects a row |
| Enter or →, Esc or ← | Follows a link, goes back |
| Backspace or Ctrl-H | Deletes the last character while you type a search, and otherwise goes back |
| Tab | Goes round the recordings, artists, albums, singers and suspects |
| s | Goes straight to the suspects |
| x | Crosses off the recording that `p` would take, or restores it |
| m | Names the selected entry as the mix-up, or withdraws it |
| f, c, / | Chooses any filter, clears the filters, finds by a name that you type or paste |
| p | Plays the selected recording, or else the one whose page is open |
| g, n | Gives up on the caller, takes the next call |
| y | Confirms a question, a record, giving up or quitting. Any other key cancels |
| ?, q | Shows the help, quits |

## What's proved
These rules hold for every seed, whatever keys reach the game.

- **Only `y` to an offer changes a call,** and it makes just the move that was offered. Any other
  key cancels the offer. `p`, `x` and `m` take just what the table says.
- **Goodwill** goes only on questions and wrong records, at no more than the prices above, and never
  twice on the same one. Questions alone never make a caller hang up, and nobody hangs up unless the
  game had marked the offer as a risk.
- **The tally** follows the rules above exactly, and every call has a right mix-up. No caller is
  skipped, and nothing changes a call that's over.
- **Each mistake** comes from one of the five links, a step or two from the right recording's page.
- **A recording's ✓ and ✗ are true.** Recordings lists just those that fit every filter. Suspects
  lists just those that miss at most one heard detail, and the right record is always among them. A
  search in plain ASCII, with no space at its ends, narrows either to just the titles that have it.
- **The game keeps its secrets.** While a caller is on the line, the screen is told nothing of their
  request but what they've said, which questions are left and which records you've played in vain.
- **The library** has no singer outside their years with an act, no cover that isn't later than its
  original, and no recording that disagrees with its album, act or singer.
- **A show depends on its seed alone,** and no key changes the library, the callers or a request.

## What's checked as it runs
Each request is tried against the whole library as it's made. Its answer must miss exactly one
detail, and every other recording at least two. It's proved that no caller gets on the air without
passing that check.

## What's only tested
- Getting each key from the terminal to the rules is only tested. That includes Enter following a
  link, which text a paste adds, Ctrl-H acting as Backspace, and that keys work at any size and no
  resize changes a call.
- So is all the drawing: the highlighted row, the links' labels, the prices, the tally, the offers
  and their warnings, and what shows in a small terminal. To test that the drawing keeps secrets, a
  show is played beside a twin whose callers want other records.
- So is the rest of browsing: the rows' order and counts, where the selection goes, choosing a
  filter with `f`, the other three shelves, what a search forgives, and that a wrong record is
  crossed off for you.
- So is the rest of the library: unique names, careers that don't overlap, a cover's title and
  subject, and each album's tracks.
- Tests show that the search for requests finishes, how the callers are lined up, that their six
  details are on six topics, and that their words match the notes.
- Tests show that the help's rules on mix-ups and reissues are the game's, and that a simulated
  player who knows only what the screen says never plays a wrong record.
- Tests pin five seeds' shows, so that they stay the same from one version to the next.
  src/golden/seed_1.txt has seed 1's callers and their answers.

`stet prove --thorough` checks the proofs, and `stet test --thorough --scripts` runs the tests.

## Limits
- In a terminal that's smaller than 80 by 24, the top line says so, and the keys still work. An
  offer gets its room before the call and the library do. From 40 by 8 up, every offer shows whole,
  and from 30 by 5 up, at least its start and "y/n" do. Below that, `y` may accept an offer that you
  can't see.
- A paste is safe only in a terminal that marks its pastes ("bracketed paste"), as most do. In any
  other, pasted text acts as keys. So does text that follows the closing mark inside a paste.
- Esc and another key within 50 ms can't be told from Alt, so they do no more than cancel an offer.
- A key that the game doesn't know also only cancels an offer. A byte that isn't UTF-8, such as a
  Latin-1 "é", may take a second or the next key to be noticed.
- The game can't notice a key that the terminal keeps to itself or sends nothing for, such as Shift
  alone, or one that it sends as a report of the focus, the cursor or the mouse. Those leave an
  offer standing.
- The proofs don't rule out a crash or a hang. Nor do they cover what you could guess from how
  puzzles are made, such as that no caller is wrong about the tempo.
