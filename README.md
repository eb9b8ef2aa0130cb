# Whose Turn on the Egg

A sequencer in the shape of a chalk egg. Seven hens pace rows of 5 to 11 cells, and cluck where you chalk. When two sit on the same beat they squawk, a cell cracks, and a little more dragon gets out. At the 21st crack its eye opens, and it sings your loop alone. The page synthesizes every sound itself.

- **Press a cell** to chalk it or rub it out. With a mouse you can drag across several.
- **A red, trembling cell** is counting down to a clash. Rub it out to save it, or let it crack.
- **Keep a sound on one beat in three,** or the egg cools and everything is muffled.
- **Choose** the scale, the key, the tempo and each hen's voice. New egg starts again from one of four tunes.
- **By keyboard,** P plays and pauses, the arrows move over the egg, and Enter or Space chalks.

It's written in Stet, whose pages are experimental. It has been tried only in Chromium. It needs Node 22.15 or later, and its tests need Chromium too.

    stet run --watch                  # serves it on this computer
    stet prove --thorough
    stet test --thorough --scripts
    stet release                      # writes the site to site/dist

Serve it over https or from localhost. Anywhere else a browser has no audio thread to give it, so the hens mime, and the page says so.

## Where the brief was silent

- A hen doesn't sit on a crack, so the dragon never clashes with anyone. To hatch most eggs, you have to keep chalking.
- A crack is for good, but its chalk isn't. Rub it out and it's quiet. Chalk it again and it growls, two octaves below its hen.
- A clash cracks one cell, however many hens are in it. It's the turn of the hen with the fewest cracks, and in a tie, of the higher row.
- Chalk that's put right in a hen's way plays as it's shown. It trembles at once, with whatever warning there's time for.
- Cold only muffles. A cold egg can still crack and hatch.
- The hatchling sings every chalked cell, cracked or not, and you can go on editing.
- Hiding the tab or pressing New egg pauses the tune, so that nothing cracks unseen.
- If you change a hen's voice while it's paused, she tries it out. No other note comes from anything but chalk.
- The picture is held back by the delay that the browser reports for its speakers, up to 0.4 seconds, so that it keeps time on wireless headphones. The countdowns and the next sixteen beats aren't, since they say how long you really have. Once it's too late, a cell stops trembling and loses its number, and stays red until you hear the squawk.
- The browser keeps one egg. With two tabs, that's the one that changed last.

## The rules, and how they're checked

These are proved, for every egg and every call that returns. The claims are in promises.stet, egg.stet and sequencer.stet.

- **What's chalked is what plays.** A row is silent on a beat exactly when its cell has no chalk. Otherwise it clucks if its hen sits alone, squawks if she has company, growls if the cell is cracked, and sings if the egg has hatched.
- **Cracks come only from clashes,** and every clash cracks exactly one of its own cells. No beat or edit mends a crack, and there are none after the 21st.
- **Every clash is warned of.** Left alone, a cell counts down 4, 3, 2, 1 and then squawks, unless the egg hatches first. None squawks or cracks unless it was showing 1.
- **A quick hand saves a cell.** Once it's rubbed out it stops trembling and doesn't crack, and no other cell begins to tremble because of that.
- **Editing never moves the beat.** Chalking or changing a setting doesn't skip a beat, repeat one or touch the countdown to the next, and only the tempo changes how fast that runs.
- **An empty beat cools the egg** by one of its 24 degrees, and any other beat warms it by two.

The rest is only tested.

- **The sound.** Tests measure the samples: each voice's pitch and loudness, the sample on which a note begins, the muffling and the headroom. They can't say whether it sounds good.
- **The page.** That a press marks the right cell, that the picture, the gauges and the next sixteen beats match the egg, whose turn it is to crack, and saving. Page tests run without sound, on a simulated clock.
- **The two together.** The scripts in test/ play the built page in real time. One records it while cells are being edited and the page is frozen for a second, and checks that no beat moves.

## The code

It's in site/src. The sequencer runs on the audio thread, counts in samples, and sends the page copies of itself to draw. So a busy page can't make it stumble.

| Part | Files |
|-|-|
| The rules | hens, egg, warmth, sequencer, warnings, settings, tunes, promises |
| The sound | signal, tones, reverb, synth |
| The page's state | henhouse, chalk, saving, speakers |
| The drawing | shell, board, grid, flock, hen_picture, dragon |
| Around it | app, title, story, forecast, choices, new_egg |

Of Stet's own parts, it uses the look, the icons, and the dialog, shortcuts and tooltips widgets. It leaves out widgets/list_keys, which moves along one list where the egg has rows of unequal lengths, and extra/undo, since a second press takes back a mark and a crack is meant to last.
