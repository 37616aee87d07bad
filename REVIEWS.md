# Reviews

All five bugs below have been fixed. The owner has decided that what each of the questions asks about stays as it's built.

## 2027-01-09, at 66213a7

I found three bugs, all in editing. I found none in the predictions, snaps, suggestions, previews, the chart or going back.

### What I tried

I drove the built page in Chromium, with the mouse, the keys and emulated touch.

- 720 random moves in 12 random loops, at thresholds of 4, 13, 17 and 64: playing, going back, editing, marking, picking, placing, previewing, changing the scale, Undo and Redo. After each, I compared the caption, the strip, every cell of the chart, the points, the suggestion, the offers and the pearls with a separate model. They always agreed.
- The pitches of a preview, and of a bar that's played again after going back. Going back was silent.
- A loop with 32 lantern fish, played for 200 laps and then taken back to the start.
- Damaged links, a reload while a link's question is up, two tabs, and full storage, which is reported.
- The keys after a button has disabled itself, tooltips left open, and windows from 320 to 1920 px.

I didn't listen to it, or try a real phone or another browser.

### Bugs, worst first

**1. Your own loop is lost for good after 200 edits, though the page promised that Undo would bring it back.**

- Input: in Lagoon, click C′ at bar 1, beat 1, so that the loop is your own. Choose Loops, Open water, and "Open it". Click in the water 200 times, which is one long sitting's work. Press Undo until it's disabled.
- Right answer: your loop comes back. The question that you agreed to says "Undo brings yours back until you leave the page, or change the loop in another tab", and so does README.md. Neither happened, and no other limit is given.
- What it did: Undo stopped at the empty water, and no step on the way had the loop. There was no warning. After 199 clicks, it does come back.

**2. In a narrow window, a slow stroke draws over fish that the mouse never went near.**

- Input: open Lagoon in a window 960 px wide, and press Play. Press the mouse on C′ at bar 1, beat 1, drag it to where beat 4 is over 11 seconds, and let go.
- Right answer: bar 1 has four C′s, and nothing else changes. README.md says that a stroke changes no other beat. That's what happens with the loop paused, at 1280 px, or if the stroke takes 6 seconds.
- What it did: part of the way through, the score scrolled under the held mouse, and bar 2 became four C′s as well. The link's fish went from `13565030…` to `88888888…`, and not `88885030…`. It happens at 800 and 1024 px too. Undo brings bar 2 back, but takes the whole stroke with it.

**3. "Copy to every bar" can delete a fish from the bar that's being copied.**

- Input: in Lagoon, open "Laps ahead", pick lap 2, bar 1, beat 1, and place C, which hides that beat's regular C. In bar 1's menu, choose "Copy to every bar". Then press "Remove lantern fish".
- Right answer: bar 1, beat 1 has its regular C again, as it does if you skip the copy. Copying a bar shouldn't change it, and README.md says that removing a lantern fish leaves the regular fish.
- What it did: the beat is a rest, and bar 1 is `0356` in the link, not `1356`. Nothing shows the loss until the lantern fish is removed.

### For the owner to decide

README.md names the first four of these. I saw each one happen.

- **A link that's cut off just before a lantern fish opens without it, and without a warning.** The friend gets a loop that lacks its trick. Should a link say when it's incomplete?
- **Another tab can end Undo without asking.** Replace your own loop with Hiccup, and then open a friend's link in a new tab. That asks nothing, since Hiccup is ready-made, but the first tab's Undo is now disabled and your loop is gone. Should the replaced loop be saved? That would help with bug 1 too.
- **A lantern fish silences a regular fish of the same note.** In Ambush, a stroke along the B row turns bar 6, beat 3 into a rest on three laps in four, between two Bs. Is that hole wanted?
- **Dragging the threshold upsets the beat on a slow device.** At the top tempo and a quarter of Chromium's speed, the longest gap between notes was 409 ms, against 222 ms with no drag. It should be 214 ms.
- **Two separate moves of one slider are one step for Undo.** I set the threshold from 16 to 34, played 40 beats and set it to 45. One Undo made it 16. Should each move be a step?

## 2027-01-09, second review, at f4b6380

I found two more bugs, and both change the loop when you didn't ask to. The code is the same as in the review above, so I didn't try its three bugs again, and I number mine on from them.

### What I tried

I drove the built page in Chromium, and looked where the first review didn't.

- 300 random moves in 10 loops. After each, I compared every count, heading and percentage in the table, its order when sorted, "Will the trick last?", "Added" and the clam's bubble with a separate model. They always agreed.
- The keys, with the focus in the dropdowns, the sliders, a menu, the table and a dialog, and with Caps Lock.
- Double clicks, a click while the score scrolls, and a stroke that's let go over a disabled button.
- The browser's Back button, a frozen tab, a slow load, blocked storage, and links with a tracking parameter or a `#` added. None lost work without asking or warning.
- Sound in real time: four minutes at the top tempo kept every beat within 11 ms of its length, holding N didn't clip, and Mute silenced it.
- A phone on its side, forced colors, and the toolbar at 1280 px on lap 100, which is still one row.

I measured the sound but didn't listen to it, and didn't try a real phone or another browser.

### Bugs, worst first

**4. After you choose a scale, the Mute key changes the scale, and B and N do nothing.**

- Input: in Lagoon, press Play, click the scale's dropdown and choose Lydian. With the list closed again, press M.
- Right answer: the sound is muted, and the loop stays in Lydian. Help gives M as "Mute or unmute", and the ticket gives B as the key for going back, with no exception. All three keys work after you move a slider.
- What it did: the sound played on, and the loop changed to Minor, which was saved. Undo brings Lydian back. B and N did nothing. B, N and M also do nothing after you choose how often a suggested fish swims, which is just when you'd go back to try it.

**5. In a narrow window, one ordinary click can overwrite several fish.**

- Input: open Lagoon in a window 960 px wide, and press Play. During bar 8, rest the mouse on the B row at bar 6, beat 1. Click just as the next lap begins, for a tenth of a second, without moving the mouse.
- Right answer: one beat changes, since a click adds, moves or removes one fish. That's what happens at 1280 px.
- What it did: the score was sliding back to bar 1, and five beats became B. Bars 5 and 6 went from `1356 5032` to `7777 7032`, three times out of three. At 800 px, nine beats became B. A click as bar 2 begins, at 960 px, changed four. One Undo takes it all back.
- This is like bug 2, but needs no drag and no long press, so try both after a fix.

### For the owner to decide

I saw each of these happen.

- **With forced colors, as in Windows' contrast themes, the strip and the chart are empty.** The columns, and the signs for a rest, calm, a flinch, a snap and sleep, all vanish. Lagoon's lap 1 says 4 snaps beside 32 blank cells. Should the page work in that mode?
- **B can leave the playhead off the screen.** At 960 px, play 30 beats of Lagoon, mark bar 8, beat 1, wait ten seconds, and press B seven times. The score doesn't follow, though it does with the button. Should the key scroll it too?
- **Space presses the last button that you clicked, though README.md and Help say that it plays.** After "Back one bar", it goes back another bar. After "Clear this bar" in bar 1, two presses open that menu again and copy the empty bar over bar 2. That's usual for buttons, but should Space play after a click?
- **Sound that's held up comes out all at once.** I imitated a phone call by suspending the sound for 30 seconds while Lagoon played. When it came back, 81 notes sounded together and clipped, peaking at 1.04 against the usual 0.73. A real phone may differ. Should those notes be dropped?
- **Boring the clam to sleep with silence earns no Lullaby.** After 120 beats of an empty loop it's Asleep, and the pearl, whose goal is "Bore it to sleep.", isn't earned. Should the goal say that it takes a note?
- **An open Share dialog keeps its old link after another tab changes the loop.** The water behind it shows the new fish, and the link lacks them. Should the link follow?
