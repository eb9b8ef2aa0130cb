# Reviews

The owner has since settled all eight questions below, and README.md has the rules as they stand.

## 2027-01-08, of cdcdebd

**No bug was found.**

### What was tried

All of it was on the built page, in Chromium, with its real audio thread. No real phone, screen reader or other browser was tried, and nobody listened.

- **Nudges.** Runs of 25 quick presses, left and right mixed, by mouse and by touch, playing and paused, in the ticket's three sizes of window. Every press counted. Shift with an arrow on a hatched egg gave case 6's chalk, cracks and focus.
- **Doing it twice.** Double clicks and taps on Replay, on Back to my egg, and on the New egg dialog where it lies over a nudge button. None reached what was behind. P does nothing in a dialog, and a slider that's dragged away and back still follows the replay.
- **Two windows.** About 3,000 random steps: marks, nudges, settings, New egg, replays, links and Carry on, with stalls and slow speakers. After every 30, both showed the same egg, its link ended on that egg, and each remembered beat had the cracks and the warmth that a separate model gave.
- **The largest life.** Playing past 3,000 beats, nudging and then killing the browser lost nothing. A full replay fits 1280 by 800, hatched or cold, and plays within 50 ms of a slide.
- **Bad input.** Ten links that were cut, doubled, badly escaped, followed by a period or 1.5 MB long were all refused, and the egg was kept. With storage full, the page says that it couldn't save.

### For the owner to decide

README.md allows each of these, but each could cost someone something.

1. **A press in a second window can vanish without a word.** While one window plays at tempo 300, press a cell in another. If the press meets a beat's save, the chalk is lost and the first window plays on. That was 1 press in 90, and 14 in 180 with the processor slowed four times. Should a press always win over a beat?
2. **A full life's link leaves out later work, and just says "Copied".** Play 3,000 beats, nudge Iris right, and copy the link. It has her chalk from before the nudge. The page says that the life is full, but the egg as it now stands can't be sent at all. Should there be a way to start another life from it?
3. **A nudge and its undoing can silence a note for a lap.** Play Morning strut, and after beat 16 nudge Dot left and then right. Her chalk is back on 4, but it waits, so beat 18 has neither her note nor its crack. That follows the rule for late chalk, which the ticket doesn't mention. Should a nudge back restore the countdown too?
4. **A damaged life is dropped without a word.** Cut five characters from a saved life of 3,000 beats, and reload. The egg is kept, and its life reads "0 beats". Should the page say so, as it does of a damaged link?

## 2027-01-08, of b980dff

**No bug was found that ordinary use brings on.** But a tab that's frozen by force can lose a whole egg, which is the first question below.

### What was tried

This review looked where the last didn't. It too used the built page in Chromium, with its real audio thread. Phones were emulated, and nobody listened.

- **The proved rules, as they're drawn.** A separate model of README.md's rules followed 750 beats over all four tunes, with random marks, nudges and pauses, and 121 waits. On every beat, the chalk, waits, cracks, countdowns, lit cells, warmth and next sixteen beats matched it. So did each beat of the replays, where the next sixteen weren't compared.
- **Leaving and coming back.** Going to another page in mid-tune, working in a second window and pressing Back lost nothing in 160 tries. Back from a replay didn't put its settings on the egg. Twelve presses just before a reload or a close were all kept, and so were ten in a second window while the playing one was stalled.
- **Double taps that open a dialog.** On a short phone, Lullaby opens right under New egg, but the second tap is dropped. In 22 sizes of window, no button opened under Carry on from here.
- **Other windows.** In 22 sizes from 320 by 256 to 2560 by 1300, every cell and control can be reached, in a replay too. At 280 wide, about half of New egg is off the screen.
- **Odd starts.** With storage blocked, the page says so, and still plays and replays. Links open after `index.html` or a query. Replay and Carry on work while the sound is still loading.
- **The heaviest tune.** All 56 cells, through the hatching at tempo 300, kept time for 20 seconds.

### For the owner to decide

1. **A tab that's frozen in mid-tune can wake and save its old egg over a newer one.** Play at tempo 300, and hide and freeze the tab in one go, by DevTools' `Page.setWebLifecycleState`. In another window, lay a new egg and chalk a cell. Then wake the first tab.
   - The new egg should stay, since README.md lets one save beat another only if they're a few milliseconds apart.
   - In 2 tries of 45, the old egg and its life took its place without a word. It was 6 of 25 when the freeze came in the last third of a beat, and a reload didn't bring the new egg back.
   - It isn't counted as a bug, since only the forced freeze did it. Back never did, and nor did 25 freezes that came a second after the tab was hidden. A phone that freezes a tab as soon as it's left might. Should the page guard against that?
2. **A scroll that starts on a slider moves it.** At 390 by 740, a swipe straight down from Volume's track scrolled the page and took the volume from 20 to 95. Tempo does the same. From a replay's slider, a swipe up jumped from position 5 to 16 and paused, though README.md says that scrolling doesn't pause the tune. These are the browser's own sliders. Should they wait to see if a finger is scrolling, as the cells do?
3. **A high-contrast theme hides some things.** With forced colors on white, the egg is clear, but the chosen key is cut down to a sliver, the warmth gauge looks empty when it's full, and most of the title is too pale to read. Should the page support such themes?
4. **A stroke can skip a row if the page scrolls under it.** At 900 by 600, hold the mouse on Olive 5, turn the wheel a notch, and move right. Olive 5 and Iris 6 to 8 are chalked, but nothing in Mabel's row between them. Does that matter?
