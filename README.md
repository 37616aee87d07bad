# Surprise the Giant Clam

A loop sequencer with an audience of one. You arrange eight bars of fish, and their shadows pass over a giant clam, which learns your loop as it plays. It opens as it grows comfortable, falls asleep if you bore it, and snaps shut with a bass thump at a note that it didn't see coming. The page synthesizes all its sound.

It's written in Stet, whose web pages are experimental. It has been tried only in Chromium.

    stet run --watch                  # serves it at http://127.0.0.1:8080
    stet prove --thorough             # proves the claims
    stet test --thorough --scripts    # runs the tests, some of them in Chromium
    stet release                      # writes the site to site/dist

## How to play

- **Press Play,** or Space. Click in the water to add, move or remove a fish, or drag the mouse to draw several. Each bar's menu copies or clears it.
- **Watch the Surprise strip.** A column is how surprising that beat will be next time, and a dot is how surprising it was last time. Above the dashed line, the clam snaps.
- **Click a beat in that strip to mark it.** The page suggests the note of the scale that the clam least expects there. Preview it, or add it.
- **A trick wears off,** so add it as a lantern fish, which visits on only one lap in 2, 3 or 4. It first comes the next time that the loop reaches its beat.
- **"What it expects"** has the counts behind the marked beat's prediction, or else the playhead's.

There are five pearls to earn, four loops to start from, and a link to share yours. Your loop and your pearls are saved in the browser. The clam isn't, so each visit, and each loop that you open, begins with a new one at lap 1.

## How the clam thinks

It remembers each note with a strength that falls steadily to nothing over 128 beats, which is four laps. A rest fades its memory too, but never startles it, and doesn't break up a phrase. It hears pitches, and knows nothing of bars or scales, so a change of scale can surprise it.

Before each beat, it scores the 13 notes of the octave from its faded counts:

    points = 1 + (times heard) + 10 × (times after the last note) + 100 × (times after the last two)
    surprise = all the notes' points ÷ this note's points

So a surprise of 20 means one chance in 20. It snaps past its threshold, which starts at 16, and flinches past half of that. Surprise is shown rounded up to a tenth, so the figure is over the threshold exactly when the true one is. If several notes are least expected, the suggestion is the longest leap from the last note, and then the highest.

## The rules, and how they're checked

These are proved for every input, for calls that return.

- **Predictions use only notes already heard.** A beat's prediction is made from the memory as it was before that beat. Each beat fades that memory by one step, and adds the note that sounded and nothing else.
- **The counts are true.** Each count in a prediction is the number of times, and the faded total, that the memory has that note after those notes. A note's points follow from its counts by the formula above.
- **The clam snaps exactly when surprise passes its threshold.** Its shell ends a beat shut exactly when it has snapped, and that beat's sounds have a thump exactly then. A rest, or a note that it takes calmly, opens it further unless it's already wide open.
- **The forecast is what will happen.** For each beat of the coming lap, it's what playing on would give, if nothing is changed.
- **A suggestion is in the scale, and no note of the scale is less expected** the next time that the loop reaches the mark. It says "would snap" exactly when that note's surprise is past the threshold. Adding it makes that note sound then, and changes no other beat.

**Previewing never teaches the clam anything.** Forecasts and suggestions work on copies. The real clam is private to player.stet, where two functions change it, and the compiler checks that a preview can reach neither. A test also compares a clam that has sat through previews with one that hasn't.

The rest is only tested:

- That the page hands those rules the right tune and threshold, and shows their answers. Page tests read back the counts table, the suggestion, the strip and the clam's state, and compare them with figures that were worked out by hand. Points are also compared with a plain model.
- That a suggestion which is taken gets the surprise that it promised, and that an old trick works again.
- Flinches, moods, ties, pearls, editing, Undo, saving, links, the keys and the phone layout.
- Which sounds are played. The synthesizer is run in Chromium, but no test judges how it sounds.

## The code

It's all in site/src, with each file's tests and styles beside it.

| Part | Files |
|-|-|
| The rules, which have no vars or views | notes, memory, prediction, clam, tune, piece, performance, sounds, tally, dares, link, songs |
| The state | editor, player, plan, preview, commands |
| The sound | speaker, synth |
| The views | app, toolbar, score, ruler, water, fish, gauge, seabed, stage, shell, planner, counts, pearls, sharing, help |

The page uses Stet's look, icons, data table, undo, dialogs, menus, tabs, toasts, tooltips and shortcuts. It leaves extra/sortable, since dragging in the water draws fish and reorders nothing. The water isn't a data table either, since it's a field of toggles with no records to sort or filter.
