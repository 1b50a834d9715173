# The Request Line

You host a late-night radio show. Eight callers each want a record, and each remembers it with one
detail wrong. Search the station's invented library of about 600 recordings, follow the links
between them to work out what the caller has mixed up, and play the right one.

    stet build              # writes tmp/main
    tmp/main                # a new show
    tmp/main --seed 1       # the same show every time

It needs a terminal of at least 80 by 24.

## How to play
A caller has six details, and offers three. Only the right recording fits five of the six. The
wrong detail belongs to another version of the song, the singer's former band, the band's other
singer, the next track on the album or a reissue.

Each row of the library has a ✓ or a ✗ for each detail that you've heard. Browsing is free. A caller
has 5 ♥ of goodwill: a question costs 1 and a wrong record 2, and at none they hang up. The right
record wins 200 listeners for each ♥ that's left, and losing a caller loses 100.

| Key | What it does |
|-|-|
| 1 to 6 | Filters by that detail, or asks for it if you haven't heard it |
| ↑ ↓ PgUp PgDn Home End | Selects a row |
| Enter or →, Esc or ← | Follows a link, goes back |
| Tab | Goes round the recordings, artists, albums and singers |
| f, c, / | Chooses any filter, clears the filters, finds by name |
| p, g, n | Plays a recording, gives up on the caller, takes the next call |
| y | Confirms a question, a record, giving up or quitting. Any other key cancels |
| ?, q | Shows the help, quits |

For a first call, try seed 1. Press Enter, and then `1`, `2` and `3`. One recording fits
everything, but it's a cover. Press Enter, move down to its Original, and press `p` and `y`.

## What's proved
- No key but a `y` to an offer changes any call, so browsing is free.
- A caller's goodwill goes only on questions and wrong records, and none is paid for twice. Questions
  alone never make a caller hang up.
- While the caller is on the line, the right record raises the tally. No other move ever does.
- Every mistake comes from something that the library's data links to the right recording. That the
  screen offers a way there is only tested.
- No move changes the library or a request, and making a show reads no clock, file or other input
  but its seed.

## What's checked as it runs
Each request is tried against the whole library as it's made: its answer must miss exactly one
detail, and every other recording at least two. It's proved that no caller gets on the air without
passing that check. That the search for such requests finishes is only tested.

## What's only tested
The library's consistency (lineups, dates, covers and unique names), the filters and links, the
callers' words, the screens, which move a key offers, and the tally's exact sum. A simulated player
who knows only what the screen says never plays a wrong record.
