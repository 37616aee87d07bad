# Surprise the Giant Clam

This is a web page for composing a loop for an audience of one. You arrange eight bars of fish, and their shadows pass over a giant clam, which learns your loop as it plays. It opens as it grows comfortable, falls asleep if you bore it, and snaps shut with a bass thump at a note that it didn't see coming. The page synthesizes all its sound.

To start it, you need the Stet toolchain and Node 22.15 or later. Run this in the project's folder, and open http://127.0.0.1:8080.

    stet run --watch

## Your first trick

On a first visit, the page has a loop called Lagoon, which the clam soon finds dull. If you've been here before, choose Lagoon from Loops.

1. **Click bar 7, beat 1 in the Surprise strip,** which is under the water. That marks the beat. A panel says "It least expects B." and "Surprise 31.2, so it would snap."
2. **Choose "1 lap in 4" from the panel's dropdown.** A note that comes on every lap is soon learned, but this choice's line reads "snaps on 3 of 3 visits".
3. **Press "Add B".** A dark lantern fish appears in the water. The link in Share now ends with `-24_6_4_0`.
4. **Press Play, or press N for one beat at a time.** The clam is jumpy at first, since every note is new. After 25 beats it snaps at your fish, and its caption is "Snapped at B: surprise 31.2".
5. **Let it play for four more laps,** which is 128 beats. By then the clam trusts the loop and has all but forgotten your fish, so the caption is "Snapped at B: surprise 412.0".

## The rules

### How the clam thinks

It remembers each note with a strength that falls steadily to nothing over 128 beats. A rest fades its memory too, but never startles it, and doesn't break up a phrase. It hears pitches, and knows nothing of bars or scales, so a change of scale can surprise it.

Before each beat, it scores the 13 notes of the octave from its faded counts:

    points = 1 + (times heard) + 10 × (times after the last note) + 100 × (times after the last two)
    surprise = all the notes' points ÷ this note's points

So a surprise of 20 means one chance in 20. The clam snaps past its threshold, which starts at 16, and flinches past half of that. Surprise is shown rounded up to a tenth, so the figure is over the threshold exactly when the true one is.

There are five pearls to earn, and the page gives each one's goal. Old trick needs the same note to snap on the same beat, with a lap between that lacks that snap, whether or not the note was played.

### Arranging fish

- **Click in the water** to add, move or remove a fish. Each bar's menu copies or clears that bar.
- **Drag the mouse to draw several.** A stroke replaces regular fish. Each beat that it jumps over silently gets one on the row nearest the straight line, or the higher row at a tie. Nothing is filled in across a trip outside the water, and the note names count as outside.
- **A lantern fish visits on only one lap in 2, 3 or 4,** in place of its beat's regular fish. A beat has room for one, so a new one replaces the old. Strokes and copies leave lantern fish alone, but clearing a bar takes them too. A click removes a lantern fish before the regular fish that it hides.
- **Copying a bar leaves that bar as it was.** The bars that are copied over get its regular fish, with a rest for one that's hidden.

### Planning a snap

- **The Surprise strip** has a column for how surprising each beat will be next time, and a dot for last time. Above the dashed line, the clam snaps. Green is calm, yellow is a flinch and red is a snap.
- **A marked beat gets a suggestion,** which is the note of the scale that the clam least expects there. A tie goes to the longest leap from the last note, and then to the highest. You can preview it, or add it to come the next time that the loop reaches the mark. Where adding would change nothing, the button reads "Added" and is disabled.
- **"Will the trick last?"** is the panel's line for each choice of how often the fish swims. It counts the fish's visits to come in the chart's twelve laps, and those that would snap.
- **"Laps ahead" shows that chart,** which is hidden at first. It begins with the lap of the next beat, and follows every beat, edit and setting. A cell shows a rest or a reaction, whether a lantern fish visits, and whether the clam is left asleep. Its tooltip and spoken name read like "Lap 3, bar 6, beat 3: B, surprise 456.4, a snap". Each row counts its snaps and its beats asleep that are still to come. Beats already played are blank, and can't be picked.
- **Click a cell to pick it,** which leaves the mark and its suggestion alone. The pick is dropped when you pick it again, play its beat, change the mark, hide the chart, go back or get a new clam.
- **A picked cell offers the scale's eight notes as a lantern fish,** starting at 1 lap in 4. Each shows the surprise and the reaction that it would have there, allowing for its own earlier visits and whatever it displaces. Press one, and it comes on the picked lap, and every 2, 3 or 4 laps before and after. "Remove lantern fish" takes away the beat's lantern fish, whichever laps it comes on. Both keep the pick.
- **"What it expects"** has the counts behind the picked cell's prediction, or else the marked beat's, or else the playhead's. Its headings name the last notes, as in "After C E" and "After E", or read "After two" and "After one" if the clam remembers too few.

### Going back, and Undo

Going back rewinds the clam, and Undo rewinds your edits. Neither does the other's job.

- **"Back one bar" goes back four beats,** or to the start if fewer have been played. It crosses laps, as far as this clam's first beat, where the button is disabled and its key does nothing.
- **The page is then as it was at that beat,** from the clam's mood to the chart. The clam keeps what it really heard before then, whatever the loop is now. The beats that you went back over come again from the loop as it stands. Landing just after a snap shows its splash again.
- **Going back is silent.** It pauses the loop and cuts a preview short. The mark stays, and its suggestion is for the next time that the loop reaches it. You keep your pearls, but a snap that you went back over counts toward another only if it happens again.
- **Undo goes back through every step since you came to the page,** and Redo goes forward again. A whole stroke is one step, and so is placing or removing a lantern fish, or opening another loop. Leaving the page, or changing the loop in another tab, ends that history.

### Saving and sharing

Your loop and your pearls are saved in the browser, and Share has a link to your loop. The clam, its past beats and the pick aren't saved or shared, so each visit, and each loop that you open, begins with a new clam at lap 1. Loops has four ready-made loops and an empty one. The page asks before one of those, or a link, replaces your own.

### Keys

Space plays and pauses, M mutes, N plays one beat and B goes back a bar. Help lists the rest. The chart is one Tab stop, where the arrow keys move and Enter picks.

In a closed dropdown, Space and the arrow keys work the dropdown. The other shortcuts do just what they always do, and it keeps the focus. An open list takes every key.

### In a narrow window

The score, which is the water with the strip and the chart, slides along to follow the playhead. Pressing on it stops a slide, and it stays still while the mouse is down in the water. So a click or a stroke changes the fish that you pointed at, whether the loop is playing or paused. Eight seconds after you let go, a playing loop's score catches up. After the wheel, a finger, a key or any other press in the score, it waits eight seconds, and then for the next bar.

## Limits

- The page has been tried only in Chromium, and not on a real phone. Stet's web pages are experimental.
- Only one loop is saved, so keep the link of any other that you want. If you've replaced yours with a ready-made loop, a link that's opened in another tab asks nothing and ends Undo, so yours is gone.
- A link that's cut off just before a lantern fish's part opens with no warning, and lacks that fish and any later lantern fish.
- Share's link is for the loop as it was when the dialog opened, even if another tab has changed it since.
- A lantern fish hides a regular fish of the same note, so that beat is a rest on the laps that it skips.
- Separate moves of one slider are one step for Undo, unless another edit comes between them.
- Lullaby takes a note, so a clam that silence has put to sleep doesn't earn it.
- Space presses a button that has the focus, such as the last one that you clicked, unless that's in the water, the strip or the chart.
- A key that's pressed in the score holds it still, so B can leave the playhead off the screen.
- A key that's pressed in the score after a stroke starts its own eight seconds, so the score catches up later.
- In a very short window, such as 700 by 330 px, a pearl's notice covers part of the water.
- With forced colors, as in Windows' contrast themes, the strip and the chart are blank.
- On a slow device, dragging the threshold while the loop plays makes some beats late.
- If the device suspends the sound, as for a phone call, the notes that were held up all sound at once when it comes back, and can clip.

## What's proved, and what's only tested

### Proved

These hold for every loop and setting, unless a calculation stops with an error, as one would after 2⁶³ beats. The proofs cover the rules themselves. That the page gives them the right loop, beat and settings, and then shows and plays their answers, is only tested.

- **The clam can't peek.** It starts out remembering nothing, learns just the notes that sound, and predicts each beat from what it remembered before. Nothing on that beat or later changes the prediction.
- **The counts are true.** The table has the counts and points that the prediction was made from, by the formulas above, for each note that's in the scale, remembered or played.
- **It snaps exactly when surprise passes its threshold,** and flinches exactly when it's past half of that but no further. Only a snap shuts it. A rest or a calm note opens it further, unless it's wide open.
- **A beat asks for the right sounds.** They're the note that the clam heard, a gulp exactly at a flinch, and a thump exactly at a snap, as hard as the shell was wide.
- **The strip's columns and the chart's cells are what will happen** if you change nothing. The chart has just the beats to come in its twelve laps, and each row's figures count its cells.
- **No note of the scale is less expected than the suggestion,** which is in the scale, and ties go as above.
- **A fish does as promised.** If you add a suggestion or place an offered note, and change nothing else, it has the surprise that was shown for that beat, and snaps exactly if that was promised. A placed note flinches as shown too, and the chart agrees. Adding, placing or removing it changes no other beat's fish, and removing it leaves the regular fish.
- **A lantern fish comes on the lap that it was added for, and once in every 2, 3 or 4 laps,** as chosen. Its note is never heard there on the other laps, which have the regular fish unless that's hidden.
- **"Will the trick last?" looks at the right visits,** each as it would go. Counting their snaps, and when the button reads "Added", are only tested.
- **A preview is the four beats before the suggestion, or as many as there are, and then its note,** with a thump exactly if it would snap. The Preview button can't ask for another beat's.
- **Going back forgets the last four beats, or all if there are fewer, and nothing else.** The clam, the strip's dots and the snaps that count toward pearls are just what they were. With the same notes and threshold, those beats then go just as they did, however far back you went. Their hum is only tested.
- **A stroke skips no beat between two spots,** puts each fish on the right row, and changes no other beat and no lantern fish. Following the mouse, the stroke's first fish and trips outside the water are only tested.
- **Copying a bar never changes that bar.** The other bars get what the rules above say, and nothing else changes.
- **Opening a loop doesn't replace your own unless you agree.** Telling yours from a ready-made one is only tested, and so is that the menu and links both go through this check.

### Checked by the compiler

The compiler checks what each part of the page can reach, even through code that's added later. These checks assume that all of the clam is in `player.session`, and that only `Memory.after` adds to a memory.

- **Previewing never teaches the clam anything.** A preview can't reach the clam or play a beat, and its button can only read what the clam will do.
- **The clam learns only from beats that are played.** Only the loop's clock, the transport buttons and the keys can play one, and only those buttons and keys can go back.
- **Looking ahead and picking can't change the clam, make a sound or earn a pearl.** They change the loop only when you place or remove a lantern fish.
- **Going back can't play a beat, make a sound, or touch your loop, Undo or your pearls.**
- **Undo and Redo can't change the clam or move the playhead.** Their history is cleared only when the saved loop is changed from outside the page.

### Only tested

- **The page shows and plays what the rules say.** Tests read back the counts, suggestions, previews, strip, chart and offers, and compare them with figures worked out by hand and with plain models. One follows the first trick above.
- **Nothing happens on the side.** Previewing, looking ahead and going back don't start the loop, their buttons and keys do nothing extra, and neither do Undo's. No other code reacts by changing the clam, so one that has sat through previews matches one that hasn't, at ages from 1 to 260 beats.
- **Undo keeps every step,** and brings back a replaced loop after 1,000 edits.
- **The score stays still under the mouse.** test/sliding.py clicks and draws on it in Chromium while it slides.
- **The sound is right.** test/sound.py records the page, and checks the pitch of all 13 notes, the thump, the gulp, the hum, and that two loud loops don't clip. It can't judge whether that sounds good.
- **The shell opens as far as it says, the sounding fish swells, and each snap splashes.** Other animations and the colors aren't checked.
- **The rest is only tested too.** That's each scale's notes, the 128 beats that a note lasts, how fast the shell opens, that an old trick works again, the table's percentages, moods, pearls, editing, when a pick is dropped, saving, links, Mute, the keys and the phone layout.

No test times the beat, so speed and memory were measured by hand. At the top tempo, with the chart open and Chromium slowed to a quarter of its speed, each beat was scheduled within 11 ms of its place, or up to 150 ms late while the threshold was dragged. An hour of beats added about 3 MB, and so did ten thousand steps for Undo. Neither slowed the page.

## The code

    stet prove --thorough             # proves the claims
    stet test --thorough --scripts    # runs the tests, which need Chromium and Python 3
    stet release                      # writes the site to site/dist

It's all in site/src, with each file's tests and styles beside it. What the page tests share is in helpers.tests, and going_back.tests follows going back across the whole page. The scripts that drive the built page are in test/.

| Part | Files |
|-|-|
| The rules, which have no vars or views | notes, memory, prediction, clam, tune, stroke, piece, performance, session, chart, trial, sounds, audition, tally, dares, link, songs |
| The wording that views share | summaries, habits |
| The state | editor, player, plan, lookahead, preview, opening, commands, scrolling |
| The sound | speaker, synth |
| The views | app, toolbar, score, ruler, water, fish, strip, laps, seabed, stage, shell, planner, lantern_fish_panel, counts, pearls, sharing, help |

The page uses Stet's look, icons, data table, undo, dialogs, menus, tabs, toasts, tooltips and shortcuts. It leaves extra/sortable, since dragging in the water draws fish and reorders nothing. The water isn't a data table, since it has no records to sort or filter. Nor is the chart, whose cells line up with the water's and are narrower than a table's columns can be, so it takes just the keys from extra/data_table/cells.
