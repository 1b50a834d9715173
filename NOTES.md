# Notes

## Rules that must always hold
1. **Every request has one answer.** Once I've heard all of a caller's details, exactly one
   recording fits all but one of them, and that's the record they want. It misses exactly one
   detail, and every other recording misses two or more.
2. **I can find out why they were wrong.** The mistaken detail comes from a link that I can follow
   in the library, starting from the right recording.
3. **Browsing is free,** and so are crossing off and naming a mix-up. Only a new question or a new
   wrong record costs goodwill, and I'm never charged twice for the same one.
4. **Care is never punished.** I can always afford to hear every detail and then play the right
   record, and that always wins listeners.
5. **The tally is honest.** It counts each call once, and a question or a wrong record never raises it.
6. **The same seed gives the same show,** whatever I press and whenever I play.
7. **The library never contradicts itself.** Nobody sings for a band that they weren't in, and no
   cover is older than its original.
8. **I can trust the marks and the filters.** A ✓ means that the recording fits that detail, and
   the filters leave exactly the recordings that fit. Suspects ignores the filters, and has exactly
   the recordings that miss at most one detail that I've heard.
9. **`y` does what was offered,** and nothing else. Callers come one at a time, none is skipped, and
   a call that's over stays as it ended.
10. **Nothing spoils the puzzle.** While a caller is on the line, the screen gives away neither the
    answer, nor a detail that I haven't heard, nor which detail is wrong.
11. **No paste, Backspace or resize** ever costs goodwill, confirms an offer or changes a call.
    Pasted text never acts as keys.
12. **`p` only ever offers the recording that I've selected** or, failing that, the one whose page
    I'm on. Otherwise it offers none.
13. **The record that the caller wants is always on the Suspects shelf,** unless my search hides it.
14. **Until a call is over, nothing tells me whether a crossing-off or a mix-up is right.**
15. **Every call has a mix-up that wins the bonus.** It's paid once, just when I play the right
    record with a right mix-up named.
16. **The notes and the offer always give the same price for a question,** and I never pay more than
    that.
17. **From 40 by 8 up, no caller hangs up unless the offer that I accepted warned of it.** The
    warning never gives away whether a record is right.
18. **From 30 by 5 up, an offer that stands is on the screen.**

## Other rules
- The sharp questions (the year, the act and the singer) usually cost 2 ♥, and the others 1 ♥. But
  until a wrong record has been played, a question never takes the last ♥. One that would is priced
  at all the rest, which is 1 ♥ or 0 ♥, in the notes and the offer alike. That's only ever the third
  question of a caller who has two or three sharp ones.
- A caller always begins with the song's subject, and no two callers in a show want the same subject.
- The first caller has confused two versions of a song, within their opening three details. Every
  kind of mistake then turns up at least once, most often in the opening.
- Between 4 and 30 recordings fit all but at most one of a caller's opening details.
- A caller is never wrong about the tempo or the act's town.
- A singer's former band is never a solo act.
- A recording's year and sleeve are those of its first album. A reissue's are a mistake that a
  caller can make, and never a fit.
- "By Ada Finch" means her solo act. "Ada Finch sings" also fits what she sang with a band.
- The topic of an unheard detail is no secret, since the notes show the question that would ask it.
- Ctrl-H does just what Backspace does, on every screen. Ctrl-C always quits, Ctrl-Z suspends and
  Ctrl-L redraws. Any other key that's held with Ctrl or Alt cancels an offer and is otherwise
  ignored, even in a search.
- A search shows just as it was entered, with any spaces that it ignores, and Backspace takes off
  one character. It forgives only what README.md lists, so two spaces inside a name find nothing.
- While a search is being typed, a paste adds its text to the end, and the search stays open. Line
  breaks, tabs and other control characters are left out, and so are the invisible marks that set
  the direction of text. Anywhere else, a paste only cancels an offer.
- Esc and another key within 50 ms can't be told from Alt, so they do no more than cancel an offer.
- A click or the wheel selects a row, and moving the selection that way cancels an offer.
- Goodwill is each caller's own, so one bad call doesn't end the show.
- After a wrong record, a question can use up the last of the goodwill, and the offer warns of that.
  A 2 ♥ question can be asked with 1 ♥ left. It's still shown at 2 ♥, and takes the one.
- With 2 ♥ or 1 ♥ left, the offer of any record, right or wrong, says "If wrong, 2 ♥, and they'll
  hang up."
- When a call ends, however it ends, the answer, the mistake and all six details are shown.
- Filters apply to recordings. Artists, Albums and Singers list what's behind those that pass.
  Filters are cleared for each new caller.
- Setting or clearing a filter from Suspects, or from a page that was reached from it, shows
  Recordings.
- Suspects that miss nothing come first, and otherwise the order is that of Recordings. Once a call
  is over, all six details count as heard, so only the answer is left.
- When more is heard, the selection on Suspects stays on its recording, or goes to the first row if
  that's gone. Going back to the list does the same for the recording that was selected on leaving.
  `s`, like Tab, opens the shelf afresh, at its first row and with no search.
- Both of the counts on Suspects are of the rows that the search leaves.
- A recording that's crossed off keeps its place, and is marked in every list and on its own page.
  A wrong record is crossed off for good. Any other can still be played, and the offer says that it
  was crossed off.
- `m` takes only the selected row, and never the entry whose page is open. It can name a recording
  that's crossed off.
- A mix-up "has the caller's wrong detail" if it gets a ✓ for it. So a singer's former band that
  plays the wrong genre is right, even though the caller was thinking of a cover.
- The ending judges a mix-up only if the right record was played.
- Once a call is over, `x` and `m` do nothing. Each caller starts with nothing crossed off or named.
- Each row of a filter's page says how many recordings choosing it would leave. If that topic has a
  filter on, the first row, such as "any year", takes it off.
- With fewer than 80 columns or 24 rows, every screen says "Too small: needs 80 by 24" in place of
  the station's name. Those words show whole from 30 by 5 up, and come and go with a resize.
- A seed is any whole number from 0 to 2^64 - 1. The tally and the seed are printed on leaving, and
  nothing is saved.
