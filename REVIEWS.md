# Reviews

## 2027-01-08, of cdcdebd

**No bug was found.**

### What was tried

All of it was on the built page, in Chromium, with its real audio thread. No real phone, screen reader or other browser was tried, and nobody listened.

- **Nudges.** Runs of 25 quick presses, left and right mixed, by mouse and by touch, playing and paused, in the ticket's three sizes of window. Every press counted. Shift with an arrow on a hatched egg gave case 6's chalk, cracks and focus.
- **Doing it twice.** Double clicks and taps on Replay, on Back to my egg, and on the New egg dialog where it lies over a nudge button. None reached what was behind. P does nothing in a dialog, and a slider that's dragged away and back still follows the replay.
- **Two windows.** About 3,000 random steps: marks, nudges, settings, New egg, replays, links and Carry on, with stalls and slow speakers. After every 30, both showed the same egg, its link ended on that egg, and each remembered beat had the cracks and the warmth that a separate model gave.
- **The largest life.** Playing past 3,000 beats, nudging and then killing the browser lost nothing. A full replay fits 1280 by 800, hatched or cold, and plays within 50 ms of a slide.
- **Bad input.** Ten links that were cut, doubled, badly escaped, followed by a period or 1.5 MB long were all refused, and the egg was kept. With storage full, the page says that it couldn't save.

### For the owner to decide

README.md allows each of these, but each could cost someone something.

1. **A press in a second window can vanish without a word.** While one window plays at tempo 300, press a cell in another. If the press meets a beat's save, the chalk is lost and the first window plays on. That was 1 press in 90, and 14 in 180 with the processor slowed four times. Should a press always win over a beat?
2. **A full life's link leaves out later work, and just says "Copied".** Play 3,000 beats, nudge Iris right, and copy the link. It has her chalk from before the nudge. The page says that the life is full, but the egg as it now stands can't be sent at all. Should there be a way to start another life from it?
3. **A nudge and its undoing can silence a note for a lap.** Play Morning strut, and after beat 16 nudge Dot left and then right. Her chalk is back on 4, but it waits, so beat 18 has neither her note nor its crack. That follows the rule for late chalk, which the ticket doesn't mention. Should a nudge back restore the countdown too?
4. **A damaged life is dropped without a word.** Cut five characters from a saved life of 3,000 beats, and reload. The egg is kept, and its life reads "0 beats". Should the page say so, as it does of a damaged link?
