# Whose Turn on the Egg

This page is a toy for making music. It's a sequencer in the shape of a chalk egg, where seven hens pace rows of 5 to 11 cells and cluck where you chalk. The rows differ in length, so the rhythms drift. When two hens sit on the same beat they squawk, a cell cracks, and a little more dragon gets out. At the 21st crack its eye opens, and it sings your loop alone. The page synthesizes every sound itself.

## Running and playing it

It's written in Stet, whose pages are experimental. It needs Node 22.15 or later, and its tests need Chromium too.

### A first session

1. Run `stet run --watch` in this folder, and open the address that it prints, http://127.0.0.1:8080. On a first visit, the egg has the tune Morning strut.
2. Press the third cell of the top row, which is Pip's, to chalk it. Beside Next 16 beats, "No clash" turns to "Clash in 8".
3. Slide Tempo down to 60, so that there's one beat a second, and press Play.
4. After the fourth beat, that cell and Iris's eighth turn red, tremble and count down from 4. Rubbing either out would save it, but leave them alone.
5. On the eighth beat the two hens squawk, and Pip's cell cracks. Cracks reads "1 of 21", and a tail pokes out of the egg.
6. Press Pause while Life reads "10 beats", and then press Copy link. The page says "Copied", and you have this address:

       http://127.0.0.1:8080/#AQAAAAoCAQQBCAEUARYBJgEvATIBOAE7Az0CWlpaWlpaWloCBFpaWlccwGk

Open that in another tab, and it shows a replay at "0 of 10", which Play starts.

### The controls

- Press a cell to chalk it or rub it out. With a mouse, you can drag across several in any direction.
- The two buttons beside a hen's name nudge her rhythm a beat earlier or later.
- You can choose the scale, the key, the tempo, the volume and each hen's voice.
- New egg starts again from one of four tunes, and Replay plays the egg's life again.
- On a keyboard, P plays and pauses, the arrows move over the egg, and Enter or Space chalks. Shift with the left or right arrow nudges the row.

### Checking and releasing it

    stet prove --thorough
    stet test --thorough --scripts
    stet release                      # writes the site to site/dist

Serve the site over https or from localhost. Anywhere else, a browser has no audio thread to give it, so there's no sound.

## What is proved, and what is only tested

### What is proved

The proofs are about the egg and the sequencer, which keeps the beat and takes the page's commands. They hold for every egg and every call that returns. [The rules](#the-rules) has the details of each subject.

- **What's chalked is what plays.** Each row makes just the call that its cell asks for, and each call starts a tone of its kind on that row's note. The scales' notes, and how a tone sounds, are only tested.
- **Cracks come only from clashes.** Every clash cracks the one cell whose turn it is. No beat or edit mends a crack, and there are none after the 21st.
- **Every clash is counted down,** and no edit that's made while the tune plays cuts a count short. Once the sequencer hears that a cell is rubbed out, that cell is safe, and no other begins to count because of it.
- **Only late chalk waits,** whether a hand or a nudge put it there, and it waits for just as long as its rule says.
- **A nudge keeps the rhythm.** It moves one row's chalk by one cell, and a nudge the other way puts that back. It changes nothing else in the egg but that row's waits, and nothing at all if the row is empty or full.
- **The egg cools and warms** by the degrees that its rule gives. A new egg with a sound in every three beats is never chilled. That a chill muffles the sound is only tested.
- **The egg changes in just four ways.** Outside a replay, the sequencer changes it only by a beat, a mark on one cell, a nudge of one row, or laying a new one. A setting changes just itself.
- **Editing never moves the beat.** No mark, nudge or setting skips a beat, repeats one or touches the time to the next, except that the tempo sets how fast that passes. None cuts off the echo, or starts or ends a tone while the tune plays. Outside a replay, the tune keeps exact time with the sound that's made. That the computer makes the sound fast enough is only tested.
- **A press shows, and the chalk matches the hens.** However far the picture is held back, a cell's look changes once the sequencer has heard the press. No hen is shown silent on ordinary chalk, or sounding on an empty cell. Chalk is faint only if it's waiting, or if its hen is shown or about to be shown on it.
- **A save holds the whole egg,** and gives it back paused, with its settings. Saving the egg's life is only tested, as are writing a save to the browser, reading it back and sharing it between windows.
- **Beats have their own place in the storage.** They're never put, or cleared away, where the last change by hand is kept. That a beat isn't also saved as a change, and that the windows take up the right egg, is only tested.
- **A life keeps its past.** Each remembered beat adds one position, which holds the egg that it's made from and every setting but the volume. That changes no position that a beat was played from, and nothing in a full life. Cutting a life back keeps every position up to the cut. That each beat is remembered once, from the very egg and settings that played it, is only tested.
- **A replay plays what was remembered.** With the hens in the same places, a position gives the same calls and the same crack as the egg that it was made from. The commands that a replay allows change neither the egg nor any setting but the volume. A replay in which the hens mime plays each position in turn, with its settings, from wherever it starts, and pauses at the end. That a replay with sound does the same is only tested, as are the gaps between its beats.

Nothing proves that the page can't panic. An index or a sum that isn't proved safe is checked as it runs, and a save's limits are checked each time that it's read.

### What is only tested

Everything else is only tested, including all of the page around the sequencer. Page tests run without sound, on a simulated clock. The scripts in test/ play the built page in real time with its audio thread, one browser at a time.

- **The page.** Tests check that each press sends the right command just once, that the right egg is drawn, and how soon it shows. They cover the gauges and the next sixteen beats, swapping in another window's save or a replay's position, and the page's layout and scrolling.
- **The look.** Scripts check that just the threatened cells shake, that a hop takes one beat, and that no hen hides a countdown. In screenshots, every empty cell of a hatched egg must stand out, and with forced colors each word and shape must keep most of its ink.
- **The sound.** Every scale is compared with notes that are spelled by hand, and in every key each name is read back to its pitch and its degree. Tests measure the samples for pitch, loudness, timing and the dragon's growth, and both channels for headroom, muffling and volume. They can't say whether it sounds good.
- **Saves and links.** Tests check that a life comes back from its text, how long that is, that a bad one is refused, and that older saves and links open. They check that a link ends on the egg as it stands unless the page says otherwise, that starting a new life changes nothing else, and that a replay leaves your egg and the other windows alone.
- **Several windows.** However late one hears of another's saves, its beats must undo no change by hand and no beat that's further on, and both must end on one egg and life. Scripts also freeze windows, slow the processor and kill the browser. slow/second_window.mjs, which is run by hand, pits 180 presses against another window's beats.
- **Speed.** No beat may move while cells are edited and the page is frozen for a second. With the largest life, no beat may move either, and nine presses and nudges in ten must show within a tenth of a second. When measured they all did, most in about 20 ms. That life's link has 440,000 characters, and took about half a second to open.

The page has been tried only in Chromium, and with no real phone, screen reader, wireless headphones or high-contrast theme. In their place, the scripts have the browser report a delay of up to a second, and use its own two sets of forced colors.

## The rules

### Chalk and calls

- A row is silent on a beat if its hen's cell has no chalk, or chalk that's waiting. Otherwise it growls if the cell is cracked, two octaves below its hen. On a whole cell she sits, and clucks if she's alone or squawks if she has company.
- Once the egg has hatched, the hatchling sings in place of all those calls, on cracked cells and whole ones. You can go on editing, and the key to the next sixteen beats has only Song.
- Chalking over chalk changes nothing.
- A stroke marks every cell on the straight lines between the places where the mouse is reported, even off the egg, in the order that it meets them. It may skip a row if the wheel scrolls the page under it.

### Clashes and cracks

- A clash cracks one of its cells, however many hens are in it. It's the turn of the hen with the fewest cracks, and in a tie, of the higher row.
- A crack is for good, but its chalk can be rubbed out and put back.
- A hen doesn't sit on a crack, so the dragon never clashes with anyone. To hatch most eggs, you have to keep chalking.
- A threatened cell turns red, trembles and counts 4, 3, 2, 1 before it squawks, unless the egg hatches first. While the tune plays, no edit starts a count below 4 or changes its number, though a 4 that it starts lasts only for the rest of that beat.
- During a pause, chalk or a nudge can start a count as low as 1, and a replay gives that same short warning. Play doesn't count in, so a cell that shows 1 clashes as Play is pressed.
- Rubbing a cell out saves it. When measured, a press took up to about 30 ms to reach the sequencer, however slow the speakers were, so one in the last 30 ms of a 1 can be too late. A stalled page adds to that.

### Late chalk

- Chalk is late if there's no time to warn of its clash. That's new chalk on an uncracked cell, made while the tune plays and before the hatching, which its hen reaches on one of the next three beats just as another is due to sit. Nudged chalk counts as new if its cell had none, even if it's only being put back.
- Late chalk is faint, and waits a lap. Its hen walks over it once, as over an empty cell, and it then becomes ordinary. Until then it gives no warmth, never trembles, and is no company for another hen.
- A wait belongs to its cell, and doesn't travel with a nudge. Only her walk or the loss of its chalk ends it, so it outlasts a pause, its rival and the hatching.
- A note over the egg says why the chalk is waiting, until three seconds after the last wait ends.

### Nudging

- A nudge moves all the chalk in one row by one cell, in one go, and chalk that leaves one end comes in at the other. An empty row or a full one doesn't change.
- It rubs out the cells that lose their chalk and chalks those that gain it, as a hand would. A cell that has chalk both before and after keeps its wait or its countdown.
- It works while playing or paused, and after the hatching. The cracks stay where they are, and so do the hens, the warmth and the other rows.
- Every press counts, and makes no sound of its own. Holding Shift and an arrow goes on nudging, as holding an arrow goes on moving, and the focus stays on the same cell.
- It's saved and remembered like any other change.

### Warmth

- The egg has up to 24 degrees. An empty beat cools it by one, and any other beat warms it by two, so a sound on one beat in three keeps it warm.
- Below 16 it's chilled, and everything is muffled, more with each degree. A cold egg can still crack and hatch.

### Playing and sound

- Hiding the tab pauses a tune or a replay, so that nothing cracks unseen. So does losing the speakers, or pressing New egg. After any pause, Play sounds the next beat at once.
- Until the sound has loaded, the hens wait and you can go on editing. If it won't start, they mime and the page says so. It's tried again at the next Play.
- If you change a hen's voice while it's paused, she tries it out. No other note comes from anything but chalk.
- A note is spelled by its degree in the scale and key, or by its plain name where that would need a double sharp or flat. The blue note is a flat fifth, and the whole-tone scale has a sharp fourth, fifth and sixth. The octave goes with the letter, so C♭5 sounds as B4.

### Slow speakers

- The picture is held back by the delay that the browser reports for its speakers, up to 0.4 seconds, so that it keeps time on wireless headphones. With slower speakers, the picture is early.
- The countdowns and the next sixteen beats aren't held back, since they say how long you really have. Once it's too late, a cell stops trembling and loses its number, and stays red until you hear the squawk.
- Nor is the chalk, so a cell answers a press within a tenth of a second. If its hen is standing on it, or is yet to be seen playing it as it was, the answer is faint. New chalk then firms up as she leaves, and rubbed chalk stays as a smudge until she has gone.

### The egg's life

- An egg remembers each beat since it was laid, with its chalk, waits, cracks, warmth, scale, key, voices and tempo. It doesn't remember the volume or the length of pauses. Position N is the egg after N beats, with every change made before the next. New egg starts an empty life.
- A life is full at 3,000 beats. Its last position stays as that beat left it, the page says so, and the egg plays on unremembered.
- While your own life is full, outside a replay, the page offers Start a new life. That pauses and asks first, since the old life is gone unless its link was copied. Accepting keeps the egg and its settings as they stand, paused, and starts an empty life there. Cancel keeps the full one.
- That question goes away if another window does away with the full life. If the other only plays or edits, the new life starts on the egg as it then stands.

### Replays

- Replay pauses your egg and plays its life from position 0. The gap before each beat goes by that beat's tempo, and the next sixteen beats stop at the end. The replay pauses once its last beat has lasted its full length, and Play then starts it again. At 0 of 0, Play does nothing.
- Each position is shown from its beat on. So a change appears with the beat before it, and one that was taken back before the next beat doesn't appear.
- The slider marks the cracks and the hatching, and a button at each end moves one beat. Moving it pauses, and starts no note. That cuts off any note that's still ringing, as does opening or leaving a replay.
- The cells, the nudges, the settings and New egg are locked. Pressing a cell, or nudging by keyboard, says why.
- The volume isn't locked. A new one is saved as you go back or carry on, and not before, since any save pauses the other windows.
- A replay holds the life as it was when it opened, so it neither disturbs another window nor is disturbed by one. Back to my egg shows your newest egg, paused.
- Carry on from here pauses and asks first. It then makes the shown position your egg, with its settings and its life up to there. Nothing else in a replay or a link changes your egg or its life.

### Links

- Copy link copies an address that holds the whole life, and needs nothing on a server. It doesn't pause. If the browser won't copy, the address is shown.
- Copying a full life, in a replay or out of one, says that the link ends at beat 3,000.
- A life of 300 beats and 100 marks fits in 2,000 characters. A nudge takes the room of one mark for each cell that it changes.
- A link opens as a replay, paused at position 0. The browser's Back leaves it, and a reload before that opens the link again.
- A link is refused whole if it's cut short, unreadable or beyond the limits, or if its cracks or its warmth aren't what its own beats would leave. Your own egg opens instead, and the page says why until something is played or replayed.

### Saving

- The browser keeps one egg, with its chalk, waits, cracks, warmth, settings, life and each hen's place. It opens paused, and outlasts a browser that's killed.
- Beats are saved apart from the last change by hand. If they can't be saved, the page says so.
- A page that opens on a save that breaks its limits starts from the first tune. If just the beats are damaged, the egg opens as the last change by hand left it. If just the life is damaged, the egg is kept and starts another, without a word.
- Saves and links from earlier versions of the page still open. A save with no life, such as one that an earlier version has saved over, starts a life on the egg as it stands. An earlier version sees only the last change by hand.

### Several windows

- Every window outside a replay shows the one egg, with the same life. Playing or changing it in one window pauses any other.
- A change by hand always wins over another window's beat. Beats that the other played before it heard are taken back, with their cracks, from both the egg and its life.
- A change by hand is a mark, a nudge, a setting, New egg, Carry on or a new life. Play and Pause aren't changes, and nor is a press that changes nothing, such as a nudge of an empty row.
- **If two changes by hand in different windows meet within a few milliseconds, the later may still win,** and the earlier is lost. A window that's stalled when it's pressed adds the stall to that time.
- If two windows play at once, the one that has got further is kept.
- A Play that's still waiting for its sound is stopped by another window's change. It outlasts another's beats, unless they'd cut a warning short.
- A window that's frozen pauses. It wakes on whatever was saved while it slept, or else on its own egg, with every beat that it had shown.

### Screens and fingers

- The egg and Play fit the first screen. At 1280 by 800 a full life needs no scrolling, in a replay or out of one, unless the page also has to say that the hens are miming, or show a link's address.
- On a phone, Play or Pause stays in a bar at the top, and all the rest can be reached by scrolling. If it's held sideways, the whole egg stays in sight too.
- A scroll changes nothing and doesn't pause the tune, whichever control it starts on. So a finger marks a cell as it lifts. It sets a slider as it lifts from a tap, or once it has gone 10 pixels and more sideways than up or down. A finger that the page moves under leaves a slider alone.
- With forced colors, as in a high-contrast theme, the title, the words, the warmth gauge and a replay's marks take the theme's colors. The drawings and their signs keep their own, on slate.

## The code

The code is in site/src. The sequencer runs on the audio thread, counts in samples, and sends the page copies of itself to draw, so a busy page can't make it stumble. The page remembers the life from those copies, and for a replay it hands the audio thread all of it.

| Part | Files |
|-|-|
| The rules | hens, egg, warmth, sequencer, warnings, looks, settings, tunes |
| The life | position, life, replay, packing, saving |
| The promises | promises, life_promises, lemmas |
| The sound | signal, tones, reverb, synth |
| Taking commands | henhouse, chalk, links, replayer |
| Running the sequencer | relay, audio, speakers, miming, picture |
| Keeping the egg | own_egg, shelf, windows |
| The drawing | shell, board, grid, flock, hen_picture, dragon |
| Around it | app, title, story, forecast, choices, new_egg, memory, slider |

The page sees the egg at three moments. `relay.reported` is where the sequencer last said that it was. `relay.expected` is ahead of that by the commands that are on their way, and `picture.scene` is behind it by the speakers' delay.

The claims are in the promises, and beside the code in hens, egg, warmth, sequencer, warnings, looks, synth, saving, shelf, position, life and replay. Most tests are beside the file that they test. Those in layout, scrolling, nudges, new_life, older_saves and readme cross several files, and helpers, sessions and ears hold what the tests share. Each script in test/ begins by saying what it checks, and test/support holds their helpers.

Of Stet's own parts, the page uses the look, the icons, and the dialog, shortcuts and tooltips widgets. It leaves these out:

- widgets/list_keys moves along one list, and the egg has rows of unequal lengths.
- widgets/toasts keeps its own time, and could cover cells where the note on waiting chalk mustn't.
- widgets/range_slider has two thumbs, and a replay needs one.
- extra/undo isn't needed, since a second press takes back a mark and a crack is meant to last.
- The nudge buttons have no tooltips, since one would cover the next hen's buttons.
- Carry on and Start a new life ask in a plain dialog and not by `dialog.confirm`, so that a double click on the answer can't chalk the egg behind it.
