# Surprise the Giant Clam

A loop sequencer with an audience of one. You arrange eight bars of fish, and their shadows pass over a giant clam, which learns your loop as it plays. It opens as it grows comfortable, falls asleep if you bore it, and snaps shut with a bass thump at a note that it didn't see coming. The page synthesizes all its sound.

It's written in Stet, whose web pages are experimental. It has been tried only in Chromium.

    stet run --watch                  # serves it at http://127.0.0.1:8080
    stet prove --thorough             # proves the claims
    stet test --thorough --scripts    # runs the tests, which need Chromium and Python 3
    stet release                      # writes the site to site/dist

## How to play

- **Press Play,** or Space. Click in the water to add, move or remove a fish, or drag the mouse to draw several.
- **Each bar's menu copies or clears it.** Copying leaves that bar exactly as it was. The bars that are copied over get its regular fish, with a rest for one that a lantern fish is hiding, and keep their own lantern fish.
- **M mutes, N plays one beat and B goes back a bar.** They and the keys for Undo and Redo do just that in a dropdown whose list is closed, and it keeps the focus. Space and the arrow keys work the dropdown, and an open list takes every key. Space on a button outside the water, the strip and the chart presses that button.
- **Draw as fast as you like.** Each beat that a stroke jumps over gets a regular fish, on the row nearest the straight line, or the higher row at a tie. Those fish don't sound as they're drawn. A stroke replaces regular fish, leaves lantern fish alone, and is one step for Undo. Nothing is filled in across a trip outside the water, and the note names beside it count as outside.
- **In a narrow window, the score slides along to follow the playhead.** Pressing on it stops a slide where it is, so a click changes just the spot that was under the mouse as its button went down. While you hold the mouse down in the water, for however long, the score doesn't move by itself, so a click or a stroke changes the same fish whether the loop is playing or paused. Eight seconds after you let go, a playing loop's score catches up. After the wheel, a finger, a key or any other press in the score, it waits eight seconds, and then for the next bar.
- **Watch the Surprise strip.** A column is how surprising that beat will be next time, and a dot is how surprising it was last time. Above the dashed line, the clam snaps. As the legend says, green is calm, yellow is a flinch and red is a snap.
- **Click a beat in that strip to mark it.** The page suggests the note of the scale that the clam least expects there. Preview it, or add it.
- **A trick wears off,** so add it as a lantern fish, which visits on only one lap in 2, 3 or 4. It first comes the next time that the loop reaches its beat. A beat has room for one lantern fish, so adding another suggestion there replaces it.
- **Will the trick last?** The suggestion's panel has a line for each of the four choices, like "1 lap in 2: snaps on 1 of 6 visits". That counts the fish's visits to come in the chart's twelve laps, as they'd go after adding it. Where adding would change nothing, the button reads "Added" and is disabled.
- **"What it expects"** has the counts behind the picked cell's prediction, or else the marked beat's, or else the playhead's. Its headings name the last notes, as in "After C E" and "After E". Where the clam doesn't remember enough notes for one, it reads "After two" or "After one".

There are five pearls to earn, four loops to start from, and a link to share yours. Your loop and your pearls are saved in the browser. The clam isn't, so each visit, and each loop that you open, begins with a new one at lap 1. Only one loop is saved, so the page asks before another replaces yours. Undo brings it back until you leave the page, or change the loop in another tab. To keep any other loop, keep its link.

Undo goes back through every step since you came to the page, however many there are, and Redo goes forward through them again. Leaving the page, or changing the loop in another tab, ends that.

The Old trick pearl is for repeating a snap, with the same note on the same beat. It needs a lap without that snap in between, whether or not the note was played on that lap.

Links have a limit. One that's cut off just before a lantern fish's part still opens, with no warning, and lacks that fish and any later lantern fish.

These are also as the owner wants them:

- Moves of one slider with no other edit between them are one step for Undo.
- A key that's pressed in the score holds it still, so B can leave the playhead off the screen.
- Lullaby takes a note, so a clam that silence has put to sleep doesn't earn it.
- Share's link is for the loop as it was when the dialog opened.
- Notes that a suspended device held up all sound when it comes back.
- With forced colors, the strip and the chart are blank.

### Going back a bar

- **"Back one bar", or B, moves the loop back four beats,** or to the start if fewer have been played. It crosses into the lap before, and goes all the way to the first beat of lap 1. There the button is disabled, and the key does nothing at all.
- **The page is as it was at that beat:** the playhead, the lap, the clam's mood and caption, the strip, the counts and the chart. The clam keeps what it really heard before then, whatever the piece is now. Landing just after a snap shows its splash again, in silence.
- **The beats that you went back over are to come again,** and go as they did unless you change something. They're played from the piece as it stands, so a change counts whether you made it before or after going back.
- **It pauses the loop, cuts a preview short and drops the pick.** The mark stays, and its suggestion is for the next time that the loop reaches it.
- **It makes no sound, and leaves the piece and your pearls alone.** A snap that you went back over counts toward no later pearl unless it happens again. It isn't a step for Undo, and Undo doesn't move the loop. Nothing about it is saved or shared, so you can't go back to an earlier clam.

### Planning twelve laps ahead

- **"Laps ahead" shows and hides a chart,** which is hidden at first. It has a row for each of twelve laps, beginning with the lap of the next beat to be played, and a cell under each beat of the water. Beats already played are blank, and can't be picked. It follows every beat, edit and setting.
- **A cell** shows a rest, calm, a flinch or a snap, in the strip's colors. It also shows whether a lantern fish visits, and whether the beat leaves the clam asleep. Its tooltip and spoken name read like "Lap 3, bar 6, beat 3: B, surprise 456.4, a snap". Each row gives its snaps to come, and its beats to come that leave the clam asleep.
- **By keyboard,** the chart is one Tab stop. The arrow keys move, Enter picks, and Space plays or pauses, as it does in the water.
- **Click a cell to pick it.** "What it expects" then names its lap and has its counts, as the piece stands. The mark and its suggestion stay as they were. The pick is dropped when you pick it again, when its beat is played, when the mark changes, when the chart is hidden, when you go back, and with a new clam. It isn't saved.
- **A picked cell offers the scale's eight notes as a lantern fish,** for 1 lap in 2, 3 or 4. Each new pick starts at 4. Each note shows the surprise that it would have in that cell once placed, and whether that's a flinch or a snap. That allows for its own earlier visits, and for whatever it displaces.
- **Press a note to place the fish.** It comes on the picked lap, and every 2, 3 or 4 laps before and after. It replaces that beat's lantern fish, and changes no other beat. "Remove lantern fish" takes away just the beat's lantern fish, whichever laps it comes on. Each is one step for Undo, and keeps the pick.

## How the clam thinks

It remembers each note with a strength that falls steadily to nothing over 128 beats, which is four laps. A rest fades its memory too, but never startles it, and doesn't break up a phrase. It hears pitches, and knows nothing of bars or scales, so a change of scale can surprise it.

Before each beat, it scores the 13 notes of the octave from its faded counts:

    points = 1 + (times heard) + 10 × (times after the last note) + 100 × (times after the last two)
    surprise = all the notes' points ÷ this note's points

So a surprise of 20 means one chance in 20. It snaps past its threshold, which starts at 16, and flinches past half of that. Surprise is shown rounded up to a tenth, so the figure is over the threshold exactly when the true one is. If several notes are least expected, the suggestion is the longest leap from the last note, and then the highest.

## The rules, and how they're checked

### Proved

These rules hold for every input, unless a call panics, as one would after 2⁶³ beats. The proofs cover the rules themselves. That the page hands them the right piece, beat and settings, and then shows and plays their answers, is only tested.

- **Predictions use only notes already heard.** A new clam remembers nothing, and each prediction is made from what it remembered before that beat. A beat fades its memory by one step, and adds the note that sounded and nothing else. Two tunes that are the same up to a beat get the same prediction for it, whatever comes next.
- **The counts are true.** Each says how many times the clam remembers that note after those notes, and what those times have faded to. Points and surprise follow by the formulas above. The table has those same counts and points, with one row for each note that's in the scale, remembered or played.
- **The clam snaps exactly when surprise passes its threshold,** and flinches exactly when it's past half of that but no further. A beat leaves it shut exactly when it has snapped. A rest, or a note that it takes calmly, opens it further unless it's already wide open.
- **A beat asks for the right sounds:** the note that the clam heard, a gulp exactly at a flinch, and a thump exactly at a snap, as hard as the shell was wide.
- **The strip's columns are what will happen** on each beat of the coming lap, if nothing is changed.
- **So is the chart.** It has a cell for just the beats to come in its twelve laps. Each has the note, the counts, the surprise and the reaction that playing on would give, and says truly whether a lantern fish visits and whether the clam is left asleep. A row's two figures count its cells. A cell's prediction is the same whatever the tune has on that beat or later.
- **A lantern fish that's offered for a cell does as promised.** Once it's placed, that note sounds there with the surprise and the reaction that were shown, and the chart says the same. Placing or removing it changes no other beat's fish, though it can change how the clam takes them. Removing it leaves the beat's regular fish.
- **Going back forgets the last four beats, or all of them if there are fewer, and nothing else.** The clam, the strip's dots and the snaps that count toward pearls are then exactly what they were at that beat. That holds however long the loop has played, and whatever was changed on the way.
- **The beats that you went back over go just as they did,** however far back you went, if their notes and the threshold are the same as before. Each has the same counts, surprise, reaction and thump. The hum is only tested.
- **A suggestion is in the loop's scale, and no note of that scale is less expected** the next time that the loop reaches the mark. Ties go as above. Adding it, as either kind of fish, changes no other beat's fish. If you change nothing else, its first visit has the surprise that was promised, and snaps the clam exactly if that was promised too.
- **"Will the trick last?" looks at the right visits:** just those to come in the chart's laps, each as it would go after adding the fish. Counting the snaps among them, and when the button reads "Added", are only tested.
- **A lantern fish comes on the lap that it was added for, and once in every 2, 3 or 4 laps,** as chosen. Its note is never heard there on the other laps. They have the beat's regular fish, or a rest if there's none or it's the same note.
- **A preview is the four beats before the suggestion, and then the suggested note,** with a thump exactly if it would snap. Near the start of lap 1, there are fewer beats before it. Each has the note that the tune has on that beat's own lap. The Preview button can ask for no other preview than the one for its panel's beat.
- **A stroke's move from one spot to another skips no beat.** It puts a regular fish where it lands, and on each beat in between, on the row nearest the line, or the higher at a tie. It changes no other beat, and no lantern fish. A fish that lands on a lantern fish's own spot is silent, by the rule above. Following the pointer, the stroke's first fish, trips outside the water and Undo are only tested.
- **Copying a bar never changes that bar,** whether it's copied to one bar or to all. Each bar that's copied over gets its regular fish, with a rest for a hidden one, and keeps its own lantern fish. Nothing else in the tune changes.
- **Opening a loop doesn't replace your own unless you agree.** Telling your own loop from a ready-made one is only tested, and so is that the menu and links both go through this check. That Undo then brings yours back is only tested too.

### Checked by the compiler

The compiler checks what each of these pieces of code can reach, through any function, even one that's added later.

- **Previewing never changes the clam, however long it has been listening.** The code that plays a preview can't reach the clam, teach it a note or play a beat. The Preview button can only read what the clam will do next, and the code that cuts a preview short can only read the count of beats.
- **The clam learns only from beats that are played.** Only the loop's clock, the transport buttons and the keys can play a beat, and only those buttons and keys can go back. Going back rebuilds the clam from beats that it has heard. The strip, the chart and the suggestions work on copies.
- **Looking ahead, picking and comparing change nothing.** Showing the chart, the chart itself and the picked cell's panel can only read the clam, and can't make a sound or earn a pearl. Only the panel can change the piece, and only by placing or removing a lantern fish.
- **Going back never makes a sound, changes the piece, or earns or loses a pearl.** Its code can't play a beat, or reach the speaker, the piece, Undo's history or the pearls.
- **Undo and Redo can't change the clam or move the loop.**
- **Undo's history is cleared only when the saved loop is changed from outside the page.**

These checks leave three things to the tests:

- **That previewing, looking ahead and going back don't start the loop.** They can't use Play's own code, but the compiler would let them start it another way.
- **That the buttons and keys for going back, Undo, Redo and "Laps ahead" do nothing extra.** The checks cover the code that each one calls, and not the button or the key.
- **That no other code reacts to a preview, a pick or going back.** New code that watched for previews and then wiped the clam would compile. So tests compare a clam that has sat through previews with one that hasn't, at several ages from 1 to 260 beats, with previews that finish and ones that are cut short.

The checks also assume that all of the clam is in the var `player.session`, and that only `Memory.after` adds to a memory.

### Only tested

- **The wiring.** Page tests read back the counts table, the suggestion in each scale, the strip, the laps of each kind of lantern fish and a preview's notes at all 32 beats, and compare them with figures that were worked out by hand. Others mix previews, edits and settings, and compare each beat and suggestion with a plain model that's given only the notes that were played. A `tested claim` says that every snap gets a new splash.
- **The chart and the pick.** Page tests read back known figures for three loops, compare the cells and the offers with a plain model as fish are placed and removed, and play twelve laps to see each beat go as charted. They cover each way that a pick is dropped, and a `tested claim` says that a pick is always a cell of a chart that's shown.
- **Going back, on the page.** Page tests read back known figures as they go back over snaps, across laps and to the start. They cover the button and its key, the pause, a preview, the pick, the mark, the splash, Old trick and Hat trick, and the score's scrolling on a phone.
- **Undo.** Page tests bring back a replaced loop after 1,000 edits, and go back and forth through every version of a long random sitting. A `tested claim` says that the history has room for as many steps as a list can hold.
- **The mouse on a sliding score.** test/sliding.py clicks, draws and marks in Chromium, in real time, at various widths and moments of a slide. Page tests see that the water stays put under a held mouse, and when the score follows again.
- **The keys in a field.** Page tests see that each shortcut but Space does the same in each dropdown and slider as on a button.
- **The picture.** The gap between the shell's lips is measured in Chromium, before and after a snap, and so is which fish swells as a note sounds. Other animations and colors aren't checked.
- **The sound.** test/sound.py records the built page in Chromium, a beat at a time. It checks that sound reaches the output, the pitch of all 13 notes, the thump, the gulp and the hum, and that two loud loops don't clip. It can't judge whether that sounds good, or how steady the beat is on a real device.
- **The figures that the rules start from:** each scale's notes, the 128 beats that a note lasts, and how fast the shell opens.
- That an old trick works again, and the table's percentages, moods, pearls, editing, Undo, saving, links, Mute, the keys and the phone layout.

### Measured by hand

At the top tempo, with the chart open, a mark and a pick, each beat was scheduled within 11 ms of its place, as it is with the chart hidden. That held with Chromium slowed to a quarter of its speed. But at that speed, dragging the threshold without a pause made some beats up to 150 ms late. No test in the gate times the beat.

To go back, the page keeps every beat that this clam has heard, and the clam as each lap began. With Lagoon, an hour's beats at the top tempo added about 3 MB. Playing a beat or going back a bar then took about 25 ms with the drawing, much as on lap 10.

Ten thousand steps for Undo added about 3 MB, and an edit was then no slower than at the start.

## The code

It's all in site/src, with each file's tests and styles beside it. The tests of the sound and of the sliding score are in test/.

| Part | Files |
|-|-|
| The rules, which have no vars or views | notes, memory, prediction, clam, tune, stroke, piece, performance, session, chart, trial, sounds, audition, tally, dares, link, songs |
| The state | editor, player, plan, lookahead, preview, opening, commands |
| The sound | speaker, synth |
| The views | app, toolbar, score, ruler, water, fish, gauge, laps, seabed, stage, shell, planner, lanterns, counts, pearls, sharing, help |

The page uses Stet's look, icons, data table, undo, dialogs, menus, tabs, toasts, tooltips and shortcuts. It leaves extra/sortable, since dragging in the water draws fish and reorders nothing. The water isn't a data table either, since it's a field of toggles with no records to sort or filter. Nor is the chart, whose cells have to line up with the water's and are narrower than a table's columns can be. It leaves the data table's grid, and takes just its keys, from extra/data_table/cells.
