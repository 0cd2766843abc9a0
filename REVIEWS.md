# Reviews

## 2027-01-08, of bca2cd9

One small bug, in the news. I found none in the rules.

### What I tried

I read the rules, their claims and the views, and drove the built page in Chromium with mouse, touch
and key events.

- Keys after a button has gone or been dimmed, Escape through the list and the pause, drags, and
  double clicks on eleven controls at four sizes.
- The page's proved rules: a pour that's let go under the pause or the list, and keys under the list.
- Broken and rule-breaking diaries, one that pours back a served glass, one of 20,000 moves, storage
  that's full or denied, and two tabs.
- Full benches, and six at the gate, at 23 window sizes. The closing picture of 15, and its saved file.
- About 6,000 random presses over seven whole afternoons, with 108 reloads. Nothing panicked, and each
  reload showed the same clock, guests, pots and glasses as before it.

I didn't try other browsers, real phones or a screen reader, or listen to the sound.

### Bugs

**1. A new afternoon shows the last one's news.** It's wrong for a few seconds, and nothing is lost.

- Input: on "A quiet Tuesday", do nothing until Awa leaves at 16:54. Within five seconds, pause,
  press "Abandon this afternoon", and choose "A quiet Tuesday" again.
- The right answer: no news, since nothing has happened in this afternoon, and nobody has left it.
- What it did: at 16:30 it said "Awa couldn't wait for a first round, and has left.", while Awa stood
  at the gate with 24 min.
- "Host it again" does it too. At the brisk pace, let a Tuesday end with nobody seated, and press it
  a second later. At 16:30 the news says that Lamine has left, though he isn't due until 17:22.

### For the owner to decide

README.md names the first three gaps. I saw each of the five happen.

1. **Should a glass go back after its pot has been brewed again?** Pour all three glasses with no
   foam, and brew the second round. "Pour back" is then refused, though the ticket gives no such
   limit. The help and the refusal both explain it, and it keeps the rounds apart.
2. **Should one tab be able to forget another's afternoon?** Leave a closing picture in one tab, and
   pause a new afternoon in a second. Press "Choose another day" in the first, and reload the second.
   It shows the first screen, and that afternoon is lost with no warning.
3. **Should a phone tell of every guest who leaves?** It shows only the newest news. At 390 by 664,
   Awa gave up in the minute that Ibou took his kept seat, and only Ibou's news was shown.
4. **Should a glass show that it's stewed?** Only its pot says so, and not once it's poured dry. A
   stewed glass and a good one both read "First round, thick foam, hot 25 min", yet in the same
   company one added 12 minutes and the other 20. Nor does a glass say which pot it would go back to.
5. **Should the game fit a small phone that's held sideways?** At 568 by 320 and 600 by 400, the
   pots' buttons are below the screen while the clock runs. At 740 by 300, the lower bench's tags are
   cut off. The other 20 sizes fit, including all that README.md names.
