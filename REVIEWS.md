# Reviews

## 2027-01-09, at 66213a7

I found three bugs, all in editing. I found none in the predictions, snaps, suggestions, previews, the chart or going back.

### What I tried

I drove the built page in Chromium, with the mouse, the keys and emulated touch.

- 720 random moves in 12 random loops, at thresholds of 4, 13, 17 and 64: playing, going back, editing, marking, picking, placing, previewing, changing the scale, Undo and Redo. After each, I compared the caption, the strip, every cell of the chart, the points, the suggestion, the offers and the pearls with a separate model. They always agreed.
- The pitches of a preview, and of a bar that's played again after going back. Going back was silent.
- A loop with 32 lantern fish, played for 200 laps and then taken back to the start.
- Damaged links, a reload while a link's question is up, two tabs, and full storage, which is reported.
- The keys after a button has disabled itself, tooltips left open, and windows from 320 to 1920 px.

I didn't listen to it, or try a real phone or another browser.

### Bugs, worst first

**1. Your own loop is lost for good after 200 edits, though the page promised that Undo would bring it back.**

- Input: in Lagoon, click C′ at bar 1, beat 1, so that the loop is your own. Choose Loops, Open water, and "Open it". Click in the water 200 times, which is one long sitting's work. Press Undo until it's disabled.
- Right answer: your loop comes back. The question that you agreed to says "Undo brings yours back until you leave the page, or change the loop in another tab", and so does README.md. Neither happened, and no other limit is given.
- What it did: Undo stopped at the empty water, and no step on the way had the loop. There was no warning. After 199 clicks, it does come back.

**2. In a narrow window, a slow stroke draws over fish that the mouse never went near.**

- Input: open Lagoon in a window 960 px wide, and press Play. Press the mouse on C′ at bar 1, beat 1, drag it to where beat 4 is over 11 seconds, and let go.
- Right answer: bar 1 has four C′s, and nothing else changes. README.md says that a stroke changes no other beat. That's what happens with the loop paused, at 1280 px, or if the stroke takes 6 seconds.
- What it did: part of the way through, the score scrolled under the held mouse, and bar 2 became four C′s as well. The link's fish went from `13565030…` to `88888888…`, and not `88885030…`. It happens at 800 and 1024 px too. Undo brings bar 2 back, but takes the whole stroke with it.

**3. "Copy to every bar" can delete a fish from the bar that's being copied.**

- Input: in Lagoon, open "Laps ahead", pick lap 2, bar 1, beat 1, and place C, which hides that beat's regular C. In bar 1's menu, choose "Copy to every bar". Then press "Remove lantern fish".
- Right answer: bar 1, beat 1 has its regular C again, as it does if you skip the copy. Copying a bar shouldn't change it, and README.md says that removing a lantern fish leaves the regular fish.
- What it did: the beat is a rest, and bar 1 is `0356` in the link, not `1356`. Nothing shows the loss until the lantern fish is removed.

### For the owner to decide

README.md names the first four of these. I saw each one happen.

- **A link that's cut off just before a lantern fish opens without it, and without a warning.** The friend gets a loop that lacks its trick. Should a link say when it's incomplete?
- **Another tab can end Undo without asking.** Replace your own loop with Hiccup, and then open a friend's link in a new tab. That asks nothing, since Hiccup is ready-made, but the first tab's Undo is now disabled and your loop is gone. Should the replaced loop be saved? That would help with bug 1 too.
- **A lantern fish silences a regular fish of the same note.** In Ambush, a stroke along the B row turns bar 6, beat 3 into a rest on three laps in four, between two Bs. Is that hole wanted?
- **Dragging the threshold upsets the beat on a slow device.** At the top tempo and a quarter of Chromium's speed, the longest gap between notes was 409 ms, against 222 ms with no drag. It should be 214 ms.
- **Two separate moves of one slider are one step for Undo.** I set the threshold from 16 to 34, played 40 beats and set it to 45. One Undo made it 16. Should each move be a step?
