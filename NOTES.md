# Notes

## Rules that must always hold
1. **Every request has one answer.** Once I've heard all of a caller's details, exactly one
   recording fits all but one of them, and that's the record they want. It misses exactly one
   detail, and every other recording misses two or more.
2. **I can find out why they were wrong.** The mistaken detail comes from a link that I can follow
   in the library, starting from the right recording.
3. **Browsing is free.** Only a new question or a new wrong record costs goodwill, and I'm never
   charged twice for the same one.
4. **Care is never punished.** I can always afford to hear every detail and then play the right
   record, and that always wins listeners.
5. **The tally is honest.** It counts each call once, and a question or a wrong record never raises it.
6. **The same seed gives the same show,** whatever I press and whenever I play.
7. **The library never contradicts itself.** Nobody sings for a band that they weren't in, and no
   cover is older than its original.
8. **I can trust the marks and the filters.** A ✓ means that the recording fits that detail, and
   the filters leave exactly the recordings that fit.
9. **`y` does what was offered,** and nothing else. Callers come one at a time, none is skipped, and
   a call that's over stays as it ended.
10. **Nothing spoils the puzzle.** While a caller is on the line, the screen gives away neither the
    answer, nor a detail that I haven't heard, nor which detail is wrong.
11. **No paste, Backspace or resize** ever costs goodwill, confirms an offer or changes a call.
    Pasted text never acts as keys.
12. **`p` only ever offers the recording that I've selected** or, failing that, the one whose page
    I'm on. Otherwise it offers none.

## Other rules
- A caller always begins with the song's subject, and no two callers in a show want the same subject.
- The first caller has confused two versions of a song, within their opening three details. Every
  kind of mistake then turns up at least once, most often in the opening.
- Between 4 and 30 recordings fit all but at most one of a caller's opening details.
- A caller is never wrong about the tempo or the act's town.
- A singer's former band is never a solo act.
- A recording's year and sleeve are those of its first album. A reissue's are a mistake that a
  caller can make, and never a fit.
- "By Ada Finch" means her solo act. "Ada Finch sings" also fits what she sang with a band.
- The topic of an unheard detail is no secret, since the notes show the question that would ask it.
- Ctrl-H does just what Backspace does, on every screen. Ctrl-C always quits, Ctrl-Z suspends and
  Ctrl-L redraws. Any other key that's held with Ctrl or Alt cancels an offer and is otherwise
  ignored, even in a search.
- While a search is being typed, a paste adds its text to the end, and the search stays open. Line
  breaks, tabs and other control characters are left out, and so are the invisible marks that set
  the direction of text. Anywhere else, a paste only cancels an offer.
- Esc and another key within 50 ms can't be told from Alt, so they do no more than cancel an offer.
- A click or the wheel selects a row, and moving the selection that way cancels an offer.
- Goodwill is each caller's own, so one bad call doesn't end the show.
- A question can use up the last of the goodwill, and the offer warns of that.
- When a call ends, however it ends, the answer, the mistake and all six details are shown.
- Filters apply to recordings. The other shelves list the artists, albums and singers of those that
  pass. Filters are cleared for each new caller.
- Each row of a filter's page says how many recordings choosing it would leave. If that topic has a
  filter on, the first row, such as "any year", takes it off.
- With fewer than 80 columns or 24 rows, every screen says "Too small: needs 80 by 24" in place of
  the station's name. Those words show whole from 30 by 5 up, and come and go with a resize.
- A seed is any whole number from 0 to 2^64 - 1. The tally and the seed are printed on leaving, and
  nothing is saved.
