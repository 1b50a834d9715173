# Notes

## Rules that must always hold
1. **Every request has one answer.** Once I've heard all of a caller's details, exactly one
   recording fits all but one of them, and that's the record they want. It misses exactly one
   detail, and every other recording misses two or more.
2. **I can find out why they were wrong.** The mistaken detail comes from a link that I can follow
   in the library, starting from the right recording. So every call has a mix-up that wins the
   bonus.
3. **Only a new question or a new wrong record costs goodwill.** Browsing, crossing off and naming a
   mix-up are free. The notes and the offer always give the same price for a question, and I never
   pay more than that.
4. **Care is never punished.** I can always afford to hear every detail and then play the right
   record, and that always wins listeners.
5. **The tally is honest.** It counts each call once, and a question or a wrong record never raises
   it. The bonus is paid once, just when I play the right record with a right mix-up named.
6. **The same seed gives the same show,** whatever I press and whenever I play.
7. **The library never contradicts itself.** Nobody sings for a band that they weren't in, and no
   cover is older than its original.
8. **I can trust the marks, the filters and Suspects.** A ✓ means that the recording fits that
   detail, and the filters leave exactly the recordings that fit. Suspects ignores the filters, and
   has exactly those that miss at most one detail that I've heard. So the record that the caller
   wants is always there, unless my search hides it.
9. **`y` does what was offered,** and nothing else. From 30 by 5 up, an offer that stands is on the
   screen. `p` offers only the recording that I've selected or, failing that, the one whose page I'm
   on, and otherwise none.
10. **Callers come one at a time.** None is skipped, and a call that's over stays as it ended.
11. **Nothing spoils the puzzle.** While a caller is on the line, nothing gives away the answer, a
    detail that I haven't heard, which detail is wrong, or whether a crossing-off or a mix-up is
    right. The topic of an unheard detail is no secret, since the notes show its question.
12. **No paste, Backspace or resize** ever costs goodwill, confirms an offer or changes a call.
    Pasted text never acts as keys.
13. **From 40 by 8 up, no caller hangs up unless the offer that I accepted warned of it.** A
    question warns if it would take the last ♥. With 2 ♥ or 1 ♥ left, the offer of any record says
    "If wrong, 2 ♥, and they'll hang up", so the warning never gives away whether it's right.

## Other rules

### Callers
- A caller always begins with the song's subject, and no two callers in a show want the same one.
- The first caller has confused two versions of a song, within their opening three details. Every
  kind of mistake then turns up at least once, most often in the opening.
- Between 4 and 30 recordings fit all but at most one of a caller's opening details.
- A caller is never wrong about the tempo or the act's town.
- A singer's former band is never a solo act.
- "By Ada Finch" means her solo act. "Ada Finch sings" also fits what she sang with a band.
- After a wrong record, a 2 ♥ question can be asked with 1 ♥ left. It's still shown at 2 ♥, and
  takes the one.
- When a call ends, however it ends, the answer, the mistake and all six details are shown.
- Each caller starts with no filters, and with nothing crossed off or named.

### Filters and Suspects
- Filters apply to recordings. Artists, Albums and Singers list what's behind those that pass.
- Each row of a filter's page says how many recordings choosing it would leave. If that topic has a
  filter on, the first row, such as "any year", takes it off.
- Setting or clearing a filter from Suspects, or from a page that was reached from it, shows
  Recordings.
- Suspects that miss nothing come first, and otherwise the order is that of Recordings. Once a call
  is over, all six details count as heard, so only the answer is left.
- When more is heard, the selection on Suspects stays on its recording, or goes to the first row if
  that's gone. Going back to the list does the same for the recording that was selected on leaving.
  `s`, like Tab, opens the shelf afresh, at its first row and with no search.
- Both of the counts on Suspects are of the rows that the search leaves.

### Crossing off and naming
- A recording that's crossed off keeps its place, and is marked in every list and on its own page.
  A wrong record is crossed off for good. Any other can still be played, and the offer says that it
  was crossed off.
- `m` takes only the selected row, and never the entry whose page is open. It can name a recording
  that's crossed off.
- A mix-up "has the wrong detail" if it gets a ✓ for it. So a singer's former band that plays the
  wrong genre is right, even though the caller was thinking of a cover.
- The ending judges a mix-up only if the right record was played.
- Once a call is over, `x` and `m` do nothing.

### Keys and the terminal
- Ctrl-H does just what Backspace does, on every screen. Ctrl-C quits, Ctrl-Z suspends and Ctrl-L
  redraws. Any other key that's held with Ctrl or Alt cancels an offer and is otherwise ignored,
  even in a search.
- A search shows just as it was entered, with any spaces that it ignores. It forgives only what
  README.md lists, so two spaces inside a name find nothing.
- While a search is being typed, a paste adds its text to the end, and the search stays open. Line
  breaks, tabs and other control characters are left out, and so are the invisible marks that set
  the direction of text. Anywhere else, a paste only cancels an offer.
- A click or the wheel selects a row, and moving the selection that way cancels an offer.
- "Too small: needs 80 by 24" takes the place of the station's name on every screen. Those words
  show whole from 30 by 5 up, and come and go with a resize.
- A seed is any whole number from 0 to 2^64 - 1. The tally and the seed are printed on leaving, and
  nothing is saved.
