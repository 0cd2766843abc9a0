# Reviews

## 2027-01-08, of bca2cd9

One small bug, in the news. I found none in the rules.

### What I tried

I read the rules, their claims and the views, and drove the built page in Chromium with mouse, touch
and key events.

- Keys after a button has gone or been dimmed, Escape through the list and the pause, drags, and
  double clicks on eleven controls at four sizes.
- The page's proved rules: a pour that's let go under the pause or the list, and keys under the list.
- Broken and rule-breaking diaries, one that pours back a served glass, one of 20,000 moves, storage
  that's full or denied, and two tabs.
- Full benches, and six at the gate, at 23 window sizes. The closing picture of 15, and its saved file.
- About 6,000 random presses over seven whole afternoons, with 108 reloads. Nothing panicked, and each
  reload showed the same clock, guests, pots and glasses as before it.

I didn't try other browsers, real phones or a screen reader, or listen to the sound.

### Bugs

**1. A new afternoon shows the last one's news.** It's wrong for a few seconds, and nothing is lost.

- Input: on "A quiet Tuesday", do nothing until Awa leaves at 16:54. Within five seconds, pause,
  press "Abandon this afternoon", and choose "A quiet Tuesday" again.
- The right answer: no news, since nothing has happened in this afternoon, and nobody has left it.
- What it did: at 16:30 it said "Awa couldn't wait for a first round, and has left.", while Awa stood
  at the gate with 24 min.
- "Host it again" does it too. At the brisk pace, let a Tuesday end with nobody seated, and press it
  a second later. At 16:30 the news says that Lamine has left, though he isn't due until 17:22.

### For the owner to decide

README.md names the first three gaps. I saw each of the five happen.

1. **Should a glass go back after its pot has been brewed again?** Pour all three glasses with no
   foam, and brew the second round. "Pour back" is then refused, though the ticket gives no such
   limit. The help and the refusal both explain it, and it keeps the rounds apart.
2. **Should one tab be able to forget another's afternoon?** Leave a closing picture in one tab, and
   pause a new afternoon in a second. Press "Choose another day" in the first, and reload the second.
   It shows the first screen, and that afternoon is lost with no warning.
3. **Should a phone tell of every guest who leaves?** It shows only the newest news. At 390 by 664,
   Awa gave up in the minute that Ibou took his kept seat, and only Ibou's news was shown.
4. **Should a glass show that it's stewed?** Only its pot says so, and not once it's poured dry. A
   stewed glass and a good one both read "First round, thick foam, hot 25 min", yet in the same
   company one added 12 minutes and the other 20. Nor does a glass say which pot it would go back to.
5. **Should the game fit a small phone that's held sideways?** At 568 by 320 and 600 by 400, the
   pots' buttons are below the screen while the clock runs. At 740 by 300, the lower bench's tags are
   cut off. The other 20 sizes fit, including all that README.md names.

## 2027-01-08, of 438cee0

A second look at the same code, where the first didn't go. One small bug, in the layout, and again
none in the rules. Nothing in the review above has been mended or decided yet.

### What I tried

- A separate model of the rules, in Python, played 52 careless afternoons on the three set days, with
  kept seats, errands and pouring back. At 654 points, the built page was given the model's diary.
  Its guests, waits, glasses, tea, kept seats, score and ending always agreed with the model. At the
  ticket's five sizes, no tag, bubble, mark or caption overlapped another or left the screen.
- A scaled display, dark mode, forced colors, and "Pour back" with the aunt's advice off.
- Several fingers on the pots, turning the phone during a pour, and tooltips over a pour.
- Caps Lock, a Cyrillic keyboard, Escape as the first key after a reload, and the Back button.
- A double click on a seat that "Give up" then appears under, a press just as the afternoon ends,
  saving a zoomed picture, minutes with a lot of news, and killing the browser.

In forced colors a ready bubble doesn't turn gold, and on a Cyrillic keyboard G's key does nothing.
The game can still be played with either.

This was all in Chromium. I didn't try real phones or a screen reader, or listen to the sound.

### Bugs

**1. At one window height on a scaled display, a pour can't be seen, or stopped by a second tap.**
It takes a page between 549 and 550 CSS pixels tall, so it's rare, but there it spoils pour after
pour. At 547.3 and 551.3 all is well.

- Input: a display at 150%, with a page of 1920 by 824 real pixels, which is 1280 by 549.3. Headless
  Chromium gave that with `--force-device-scale-factor=1.5` and its window set to 1280 by 636. On "A
  quiet Tuesday", brew the blue pot and sweeten it. Click "Hold to pour", and click the same spot
  1.1 seconds later.
- The right answer: the close-up stands above the button, and the glass has thick foam. README.md
  says "tap to start and tap to stop", and that on a laptop it "stands above its own pot's button".
- What it did: the button jumped 46 pixels up, so the second click missed it, and the news said "Too
  high! It splashed, and the foam was lost." The close-up was drawn below the button, with most of
  its scale off the screen, and it pushed the tray and the other pots' buttons off too.

### For the owner to decide

I saw each of these happen. README.md names the second.

1. **Should "Choose another day" take a press the moment that it appears?** At 844 by 390 it appears
   where the pause and the sound's switch were. Let a Tuesday end at 17:44 with nobody seated, and
   tap the pause 0.15 seconds too late. The closing picture is forgotten for good, though the best
   score is kept. At six other sizes, that tap does nothing.
2. **Is half an hour of the afternoon too much to lose in a crash?** README.md's "last minute or so"
   is real time. Killed at 16:27 on a Sunday at the steady pace, the browser came back at 15:59.
3. **Should a laptop tell of every guest who leaves?** It too drops news, since it shows three pieces
   at most. In a minute when two guests left and two friendships began, one leaving was never told.
   Three presses on a pot that's still brewing also replace "Awa couldn't wait…" with three refusals.
4. **Should the aunt ever advise "Pour away"?** With all four glasses full of first round, three
   guests due their second, and that round ready in the blue pot, she says only "Slowly, slowly: let
   them talk." Nobody can be served until a glass is emptied or goes cold, or a newcomer takes one.
5. **Should picking up a guest call off a pour?** It does, with no tea lost, so any pour that's
   going badly can be undone for free. README.md says that only of the list and a reload.
