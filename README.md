# Whose Turn on the Egg

A sequencer in the shape of a chalk egg. Seven hens pace rows of 5 to 11 cells, and cluck where you chalk. When two sit on the same beat they squawk, a cell cracks, and a little more dragon gets out. At the 21st crack its eye opens, and it sings your loop alone. The page synthesizes every sound itself.

- **Press a cell** to chalk it or rub it out. With a mouse you can drag across several, in any direction.
- **Nudge** a hen's rhythm a beat earlier or later with the two buttons beside her name.
- **A red, trembling cell** is counting down to a clash. Rub it out to save it, or let it crack.
- **Faint chalk** came too late to warn of its clash, so it waits a lap.
- **Keep a sound on one beat in three,** or the egg cools and everything is muffled.
- **Choose** the scale, the key, the tempo and each hen's voice. New egg starts again from one of four tunes.
- **Replay** plays the egg's life again. Slide to any position, and carry on from there if you like.
- **Copy link** copies an address that holds the whole life.
- **Start a new life** once the old one is full, and the egg can be sent as it stands.
- **By keyboard,** P plays and pauses, the arrows move over the egg, Enter or Space chalks, and Shift with the left or right arrow nudges the row.

It's written in Stet, whose pages are experimental. It has been tried only in Chromium. It needs Node 22.15 or later, and its tests need Chromium too.

    stet run --watch                  # serves it on this computer
    stet prove --thorough
    stet test --thorough --scripts
    stet release                      # writes the site to site/dist

Serve it over https or from localhost. Anywhere else a browser has no audio thread to give it, so the hens mime, and the page says so.

## Nudging

- A nudge moves all the chalk in one row by one cell, in one go, and chalk that leaves one end comes in at the other. A nudge the other way puts it back. An empty row or a full one doesn't change.
- It works while playing or paused, and after the hatching. The beat, the hens, the cracks and the other rows stay as they are, so chalk growls while it's on a crack. It makes no sound of its own, and every press counts.
- From the keyboard, the focus stays on the same cell.
- It's saved and remembered like any other change, and locked in a replay.

Where the ticket was silent:

- Every clash is still warned of. A nudge rubs out the cells that lose their chalk and chalks those that gain it, just as a hand would. So while it's playing, chalk that's nudged into a clash on one of the next three beats is late, and waits a lap, even if it has just been nudged out of that clash.
- A wait belongs to its cell, and doesn't travel with the chalk. A cell that has chalk both before and after a nudge keeps its wait or its countdown.
- Holding Shift and an arrow goes on nudging, as holding an arrow goes on moving. In a replay it says why it can't, as pressing a cell does.
- In a link, a nudge takes the room of one mark for each cell that it changes.

## The egg's life

- An egg remembers each beat since it was laid, with its chalk, waits, scale, key, voices and tempo, but not the volume or the length of pauses. Position N is the egg after N beats, with every change made before the next.
- The life is saved with the egg. New egg starts an empty one, and an old save starts one as it stands. It's full at 3,000 beats: the last position stays as that beat left it, the page says so, and the egg plays on unremembered.
- While your own life is full, outside a replay, Start a new life is offered. It pauses and asks first, since the old life is gone unless its link was copied. Accepting keeps the egg and its settings just as they stand, paused, and starts an empty life there. Cancel keeps the full one.
- Replay pauses your egg and plays its life from position 0. The gap before each beat goes by that beat's tempo, and the next sixteen beats stop at the end. It pauses there, and Play starts it again. Hiding the tab pauses it too.
- The slider marks the cracks and the hatching. Moving it pauses, and starts no note.
- In a replay the cells, the nudges, the settings and New egg are locked, but the volume isn't. It holds the life as it was when it opened, so it neither disturbs another window nor is disturbed by one.
- Back to my egg shows your newest egg, paused. Carry on from here asks first, and then lays the shown position as your egg, with its settings and its life up to there. Nothing else in a replay or a link changes your egg or its life.
- A link needs nothing on a server, and copying one doesn't pause. Copying a full life, in a replay or out of one, says that the link ends at beat 3,000. If the browser won't copy, the address is shown. A life of 300 beats and 100 marks fits in 2,000 characters.
- A link opens as a replay, paused at position 0. One that's cut short, unreadable or beyond the limits is refused whole, and your own egg opens.

Where the ticket was silent:

- A replay shows each position from its beat on, so a change appears with the beat before it, and one that was taken back before the next beat doesn't appear. The last beat lasts its full length before the replay pauses. Play does nothing at 0 of 0.
- The slider has a button at each end that moves one beat, since a long life has more positions than it has pixels. Moving it, or opening or leaving a replay, cuts off any note that's still ringing.
- A volume that's chosen in a replay is saved as you go back or carry on, and not before, since any save pauses the other windows.
- Carry on from here pauses the replay while it asks. The browser's Back leaves a link's replay, and a reload before that opens the link again.
- A link is also refused if its cracks or its warmth aren't what its own beats would leave. The sentence that says so stays until something is played or replayed.
- The question about a new life goes away if another window does away with the full one. If that only plays or edits, the new life starts on the egg as it then stands.
- If just the life in a save is damaged, the egg is kept and starts another, without a word. So does an egg that an earlier version has saved over.

## Where the brief was silent

- A hen doesn't sit on a crack, so the dragon never clashes with anyone. To hatch most eggs, you have to keep chalking.
- A crack is for good, but its chalk isn't. Rub it out and it's quiet. Chalk it again and it growls, two octaves below its hen.
- A clash cracks one cell, however many hens are in it. It's the turn of the hen with the fewest cracks, and in a tie, of the higher row.
- Late chalk waits. That's new chalk on an uncracked cell, while the tune is playing and before the egg has hatched, which its hen reaches on one of the next three beats just as another hen is due to sit. She walks over it once, as over an empty cell, and it then becomes ordinary. Only that walk, a rubbing out or a nudge that empties the cell ends the wait, so it outlasts a pause, its rival and the hatching. Chalking over chalk changes nothing. A note over the egg says why it's waiting, until three seconds after the last wait ends.
- Play doesn't count in. Chalk that's made during a pause never waits, so a cell that shows 1 then cracks as Play is pressed.
- Scrolling doesn't pause the tune. On a phone, Play or Pause stays in a bar at the top, and if it's held sideways, the whole egg stays in sight too.
- A finger sets a slider as it lifts from a tap, or once it has gone 10 pixels and more sideways than up or down. One that scrolls, or that the page moves under, leaves it alone.
- With forced colors, as in a high-contrast theme, the title, the words, the warmth gauge and a replay's marks take the theme's colors. The drawings and their signs keep their own, on slate.
- Cold only muffles. A cold egg can still crack and hatch.
- The hatchling sings every chalked cell, cracked or not, and you can go on editing. The key to the next sixteen beats then has only Song.
- Hiding the tab or pressing New egg pauses the tune, so that nothing cracks unseen. After any pause, Play sounds the next beat at once.
- A note is spelled by its degree in the scale and key, or by its plain name where that would need a double sharp or flat. The blue note is a flat fifth, and the whole-tone scale has a sharp fourth, fifth and sixth. The octave goes with the letter, so C♭5 sounds as B4.
- If you change a hen's voice while it's paused, she tries it out. No other note comes from anything but chalk.
- Until the sound has loaded, the hens wait and you can go on editing. If it won't start they mime, and it's tried again at the next Play.
- A stroke marks every cell on the straight lines between the places where the mouse is reported, even off the egg, in the order that it meets them. It may skip a row if the wheel scrolls the page under it.
- A finger marks a cell as it lifts, since it may be starting to scroll.
- The picture is held back by the delay that the browser reports for its speakers, up to 0.4 seconds, so that it keeps time on wireless headphones. With slower speakers, the picture is early. The countdowns and the next sixteen beats follow the hand, and aren't held back, since they say how long you really have. Once it's too late, a cell stops trembling and loses its number, and stays red until you hear the squawk.
- Chalk follows the hand too, so a cell answers a press within a tenth of a second. If its hen is yet to be seen playing the cell as it was, or is standing on it, the answer is faint: new chalk firms up as she leaves, and rubbed chalk stays as a smudge until she has. Otherwise the chalk itself comes or goes.

## Several windows

- The browser keeps one egg, and every window outside a replay shows it, with the same life. Playing or changing it in one window pauses any other. The egg outlasts a browser that's killed.
- A change by hand always wins over another window's beat. That's a mark, a nudge, a setting, New egg, Carry on or a new life. Beats that the other played before it heard are taken back, with their cracks, from both the egg and its life.
- **If two changes by hand in different windows meet within a few milliseconds, the later may still win,** and the earlier is lost. A window that's stalled when it's pressed adds the stall to that time.
- A window that's frozen pauses. It wakes on whatever was saved while it slept, or else on its own egg, with every beat that it had shown.

Where the ticket was silent:

- Play and Pause aren't changes, and nor is a press that changes nothing, such as a nudge of an empty row. If two windows play at once, the one that has got further is kept.
- A Play that's still waiting for its sound is stopped by another window's change. It outlasts another's beats, unless they'd cut a warning short.
- Beats are saved apart from the last change by hand. If they can't be saved, the page says so, and if just they are damaged, the egg opens as that change left it. An earlier version of the page also sees only that change.

## The rules, and how they're checked

These rules are proved, for every egg and every call that returns. The claims are in promises.stet and life_promises.stet, and beside the code in egg, warmth, sequencer, warnings, looks, synth, saving, shelf, position, life and replay.

The proofs are about the egg and the sequencer, which keeps the beat and takes the page's commands. The page around them is only tested: that each press sends the right command just once, that the right egg is drawn as these rules say, and how soon it shows. So is swapping in another window's save or a replay's position. A rule that has a further gap names it.

- **What's chalked is what plays.** A row is silent on a beat exactly when its cell has no chalk, or chalk that's waiting. Otherwise it sings if the egg has hatched. Until then it growls if the cell is cracked, clucks if its hen sits alone, and squawks if she has company. Each of those calls starts a tone of its kind, on that row's note. The scales' notes, and how a tone sounds, are only tested.
- **Only late chalk waits,** as "Where the brief was silent" defines it. It's passed over exactly once, unless it's rubbed out or nudged away first. Until then it gives no warmth, never trembles, and is no company for another hen.
- **Cracks come only from clashes,** and every clash cracks exactly one of its own cells, that of the hen whose turn it is. No beat or edit mends a crack, and there are none after the 21st.
- **A clash is counted down.** Left alone, a cell counts 4, 3, 2, 1 and then squawks, unless the egg hatches first. None squawks or cracks unless its count had reached 1. While it's playing, no chalk, rubbing out, nudge or setting starts a count below 4 or changes its number, though a 4 that it starts lasts only for the rest of that beat. During a pause, chalk or a nudge can start a count as low as 1, and a replay then gives that same short warning.
- **A quick hand saves a cell.** Once the sequencer hears that it's rubbed out, it stops counting and doesn't crack, and no other cell begins to count because of that. A press took up to about 30 ms to get there when measured, however slow the speakers were, so one in the last 30 ms of a 1 can be too late. A page that's stalled adds to that.
- **A nudge keeps the rhythm.** It moves each of its row's marks one cell that way, round the ends, and a nudge the other way puts them back. It changes no other row's chalk, no crack, no hen's place and no warmth, and nothing at all if the row is empty or full. Nudged chalk waits just when chalk made by hand would, even if it's only being put back.
- **A press shows, and the chalk matches the hens.** However far the picture is held back for slow speakers, a cell's look changes once the sequencer has heard the press. No hen is shown silent on ordinary chalk, or sounding on an empty cell. Chalk is faint only if it's waiting, or its hen is shown or about to be shown on it.
- **The egg changes in just four ways.** Outside a replay, the sequencer changes it only by a beat, by a mark on one cell, by a nudge of one row, or by laying a new one. A setting changes just itself, and leaves the chalk, the cracks and the warmth alone.
- **Editing never moves the beat.** Chalking, nudging or changing a setting doesn't skip a beat, repeat one or touch the time to the next, except that the tempo sets how fast that passes. It doesn't cut off the echo, and while it's playing, it starts and ends no tone. Outside a replay, the tune keeps exact time with the sound that's made. That the computer makes the sound fast enough is only tested.
- **An empty beat cools the egg** by one of its 24 degrees, and any other beat warms it by two. It's chilled below 16, and more with each degree. A new egg with a sound in every three beats is never chilled. That a chill muffles the sound is only tested.
- **A save holds the whole egg.** It gives back the chalk, which of it is waiting, the cracks, the warmth, the settings and each hen's place, paused. Saving the egg's life is only tested, as are writing a save to the browser, reading it back and sharing it between windows.
- **Beats have their own place in the storage.** Where they're put, and what's cleared away after them, is never where the last change by hand is kept. That a beat isn't also saved as a change, and that the windows take up the right egg, is only tested.
- **A life keeps its past.** Each remembered beat adds one position, up to 3,000 beats. That changes no position that a beat was played from, and nothing in a full life. A position holds the chalk, the waits, the cracks, the warmth and every setting but the volume of the egg that it's made from. Cutting a life back keeps every position up to the cut. That each beat is remembered once, from the very egg and settings that played it, is only tested.
- **A replay plays what was remembered.** With the hens in the same places, a position gives the same calls and the same crack as the egg that it was made from. Play, Pause and the volume are all that a replay allows, and they change neither the egg nor any other setting. A replay in which the hens mime plays each position in turn, with its settings, from wherever it starts, and pauses at the end. That a replay with sound does the same is only tested, as are the gaps between its beats.

A save's limits are checked each time that it's read, and a page that opens on one that breaks them starts from the first tune. Nothing proves that the page can't panic: an index or a sum that isn't proved safe is checked as it runs.

The rest is only tested.

- **The sound.** Every scale is compared with notes that are spelled by hand, and in every key each name is read back to its pitch and its degree. Tests measure the samples: each row's pitch in each kind of call, each voice's loudness, the sample on which a note begins, and the dragon's growth. In both channels they measure the headroom, and the muffling and the volume as those change during a tune. They can't say whether it sounds good.
- **The page.** That a press marks the right cell, and that the picture, the gauges and the next sixteen beats match the egg. That a scroll changes nothing, whichever control it starts on. That the egg and Play fit the screen, and that everything can be reached as a phone's is scrolled, though no real phone was tried. That a full life needs no scrolling at 1280 by 800, in a replay or out of one, which holds unless the page also has to say that the hens are miming, or show a link's address. Page tests run without sound, on a simulated clock.
- **Saves and links.** That a life comes back from its text, how long that is, and that one that's cut, changed or beyond a limit is refused. That a save and a link from before there were nudges still open. That a link ends on the egg as it stands unless the page says otherwise, and that starting a new life changes nothing but the life. That nothing done in a replay changes your own egg or its life, or disturbs another window.
- **Several windows.** That however late one hears of another's saves, its beats undo no change by hand and no beat that's further on, and both end on one egg and life.
- **The two together.** The scripts in test/ play the built page in real time, one browser at a time.

| Script | What it checks |
|-|-|
| steady_beat | No beat moves while cells are edited and the page is frozen for a second. |
| quick_hands | Presses all count, even if they come faster than the audio thread answers. |
| nudges | Nudged chalk is heard on the right beats, evenly spaced, and again in a replay. Quick nudges all count, and make no sound. |
| every_press | Random presses all show and are saved, while the sound is loading, playing, slow or lost. |
| kept_work | Two windows build on each other's work, and a killed browser brings it back. |
| waking | A window that's stopped just before it saves a beat, or frozen at various moments of one, wakes paused on the newer egg. That outlasts a reload and a crash. |
| second_window | A mark, a nudge, a setting, Carry on and New egg each win over another window's beat at tempo 300, with the processor slowed four times. slow/second_window.mjs, which is run by hand, does so for 180 presses. |
| controls | The voices, the scale, the key, the tempo, the volume and New egg reach the sound. |
| slow_speakers | With 250 ms of delay reported, the picture waits, the countdown doesn't, and a cell that shows 1 can be saved. No real headphones were tried. |
| quick_answers | With up to a second of delay reported, each press or nudge shows in a tenth of a second, and no hen is seen to play a cell otherwise than it looks. |
| interruptions | A hidden tab or a lost speaker pauses the tune, and the hens mime if the audio thread won't load. |
| sound_returns | Whichever step of starting the sound fails, a later Play gets it back. |
| strokes | Random strokes mark just the cells that the browser finds along them, in five sizes of window. |
| hatched_cells | In a screenshot of a hatched egg, every empty cell's edge stands out. |
| replays | A replay has the notes and the gaps that were first heard, and ends on the same egg, though the page stalls, the speakers lag and another window plays. Sliding starts no note. |
| copying | The address is shown if the browser won't copy, and opens each time that it's pasted. |
| long_life | With the largest life, in which all that can change does so on every beat, no beat moves, and at least nine presses and nudges in ten show within a tenth of a second. When measured they all did, most in about 20 ms. Its link has 440,000 characters, and took about half a second to open. |
| high_contrast | With forced colors, light and dark, each word, shape and chosen key has most of the ink that it ordinarily does. No real theme was tried, just Chromium's two. |
| motion | Just the threatened cells shake, a hop takes one beat, and no hen hides a countdown. |

## The code

It's in site/src. The sequencer runs on the audio thread, counts in samples, and sends the page copies of itself to draw. So a busy page can't make it stumble. The page remembers the life from those copies, and for a replay hands the audio thread all of it.

| Part | Files |
|-|-|
| The rules | hens, egg, warmth, sequencer, warnings, looks, settings, tunes, promises, lemmas |
| The life | position, life, replay, packing, life_promises |
| The sound | signal, tones, reverb, synth |
| The page's state | henhouse, relay, audio, miming, picture, own_egg, replayer, windows, chalk, saving, shelf, links, speakers |
| The drawing | shell, board, grid, flock, hen_picture, dragon |
| Around it | app, title, story, forecast, choices, new_egg, memory, slider |

Of Stet's own parts, it uses the look, the icons, and the dialog, shortcuts and tooltips widgets. It leaves out widgets/list_keys, which moves along one list where the egg has rows of unequal lengths, widgets/toasts, which keeps its own time and could cover cells where the note on waiting chalk mustn't, widgets/range_slider, which has two thumbs where a replay needs one, and extra/undo, since a second press takes back a mark and a crack is meant to last. The nudge buttons have no tooltips, since one would cover the next hen's buttons. Carry on and Start a new life ask in a plain dialog and not by `dialog.confirm`, so that a double click on the answer can't chalk the egg behind it.
