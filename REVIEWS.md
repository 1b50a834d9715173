# Reviews

## 2027-01-08, at 03c6117
One slight bug, and none in the puzzles, the goodwill or the tally. Each input below is at 80 by 24,
after Enter has left the help.

### Bug
**The keypad's 5, with Num Lock off, doesn't cancel an offer.**
- Input: in seed 1, `g`, that key (`ESC [ E` or `ESC O E`), and `y`.
- Right answer: Walter is still on the line, with 1,000 listeners, since README.md says that any key
  but `y` cancels.
- What happened: the offer stood, and `y` gave up on him, leaving 900. It's slight because the offer
  stays on the screen.

### For the owner to decide
1. **Should a question ever be free?** In seed 4, `5y6y4` offers “What color sleeve?” for 0 ♥, and
   `4y5y6` offers “Who was it by?” for 1 ♥. The ticket prices them at 1 ♥ and 2 ♥, and SPEC.md says
   that asking costs goodwill. It's deliberate, and is the open question in NOTES.md. Asking all
   three questions in a random order cut a price in 111 of 800 calls, and to nothing in 39.
2. **Is it enough that rule 11 holds only if the terminal marks its pastes?** In seed 1, “energy”
   pasted without the marks acts as `g` and `y`, and loses Walter. So does a paste that has the
   closing mark inside it, followed by `gy`. README.md now gives this limit.
3. **Should the offer of a record warn of a hang-up,** as a question's does? In seed 1, `spy4y`, Tab
   and `p` says only “If wrong, 2 ♥”, with 2 ♥ left, and `y` loses Walter.
4. **Should `y` accept an offer that can't be seen?** At 30 by 5, `g` shows no offer, and `y` loses
   the caller. The top line does say that the terminal is too small.
5. **Should the help say that a reissue's year or sleeve never fits?** Only README.md and NOTES.md
   do. In seed 6's second call, Nobody's Canary would fit five details if its 1974 reissue counted,
   but it's a wrong record. Its marks and Suspects follow the rule.
6. **Should a search ignore a space at its end?** In seed 1, `/` and a pasted “Canary Blues ” finds
   nothing.

### What was tried
All of it was in the built program, on a pseudo-terminal.
- 100 whole shows (seeds 0 to 97, 2^63 and 2^64 - 1), going by the screen alone. Each call had one
  suspect once everything was asked, and a mix-up that links led to and that won the bonus. Each
  charge matched the notes, and each tally matched a separate count.
- 27,000 random keys, searches, clicks and turns of the wheel over 60 seeds, checking the highlight,
  the record on offer, the prices, the warning and that both panels fit.
- Repeated moves, crossing off and naming a wrong record, an empty list, and going 3,000 links deep
  and back.
- About 20 unusual keys during an offer, Ctrl-Z and resuming, SIGTERM, SIGHUP, and resizes from
  0 by 0 to 300 by 100.
- Pastes of 1 MB, with bad UTF-8 or Ctrl-C in them, stalled for 12 s, or straight after Esc.

### What README.md calls proved
Its rules match their claims, but it didn't say that the proofs stop short of the keyboard and the
screen. In a scratch copy, `App.handle`'s claims still held with `z` acting as `y`, and those of
`Desk.new` and `desk_keeps_secrets` held with the tally always shown as 7. README.md now says so.

## 2027-01-08, at 4a80ad6
A second look at the same code, where the first didn't look. No new bug. The keypad bug above is
still there, and a byte that isn't UTF-8, such as a Latin-1 “é” (`E9`), leaves an offer standing in
the same way. Each input below is at 80 by 24, after Enter has left the help.

### For the owner to decide
1. **Should the help say that only a recording's first album counts for “the track beside it”?**
   README.md does, but the help says “on the album”, and a compilation's page is headed “Album” too.
   In seed 69, press `gyn5y`, and open Best of Kit Novak on Albums. Blue Payphone is just before
   Lighthouse Serenade, with a ✓ where that has its ✗. Naming it and playing Lighthouse Serenade
   gives “Not the mix-up”, and no bonus. Of the 800 calls in seeds 0 to 99, 26 have such a track.
2. **Should a search forgive look-alike characters?** In seed 1, `/` and a pasted “Nobody’s”, with a
   curly apostrophe, finds nothing, where a straight one finds 35. Nor is “Canary Blues” found with
   a no-break space. This goes with question 6 above.

### What was tried
The first two used a scratch program that prints what the game's own code makes of a seed. The rest
was in the built program, on a pseudo-terminal.
- Seeds 0 to 999,999 each made a show, with no panic or hang.
- Seeds 0 to 49,999 passed a separate check of names, careers, covers, albums' tracks, one answer to
  each request, 4 to 30 opening suspects, and NOTES.md's rules on subjects and kinds of mistake.
- 111,000 random keys over 80 seeds, sent in bursts of up to 25, beside a separate model of the
  game. On 12,000 screens, the rows' names, order, marks and counts, the highlight, the goodwill and
  the tally all agreed with it.
- The fullest screens: ten filters, a search, a mix-up, and a two-line offer or an ending. All fit.
- 199 keys and sequences, during an offer and outside one, including Alt with each ASCII character,
  and the arrows with modifiers. Ctrl-C is ignored within 50 ms of Esc, as README.md says of any key.
- Drags, double and right clicks, the scroll bar, a held Esc, and a paste's marks split by a delay.
- Odd `--seed` arguments, replaying a random show from its printed seed, `NO_COLOR`, other values of
  `TERM`, pipes on either side, and closing the terminal.
