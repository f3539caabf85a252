# Reviews

Bugs 1, 2, 4, 5 and 6 below have since been fixed. Bug 3 and the cases for the owner stand.

## 8 January 2027, at 395e674

I drove the built page in Chromium, by mouse, touch and keys. "The long voyage" is the pinned one, on the
deal of 3 January 2027. I tried these, and found nothing but what's below:

- The proved rules, against a model written from README.md. On 2,001 maps, down to depth 11, the tree,
  who keeps each name, wonder, depth and the log's setbacks all agreed.
- The opening: either side of midnight in three time zones, three tabs at once, a full room and links.
- Messages at 25 window sizes, while scrolling. None covered the top buttons, the hand or Place.
- Links of 0 and 1,000 moves, with extreme seeds or stray characters, Back, and odd move numbers.
- Doing things twice, keys under dialogs, swapping charts, full storage, and a save that's cut short.

### Bugs, worst first

**1. After one failed save, a tab can stop saving for good, with no warning, and its moves are lost.**

- Input: open the long voyage at move 10. Fill the browser's storage, make a move, and dismiss "Your changes
  couldn't be saved on this device." Free the storage. Open a second tab, make one move there, and close it.
  Make 12 moves in the first tab, and reload it.
- Right answer: the first tab catches up and then saves, as README.md says of a tab that has missed another's
  moves. If it can't save, it says so. Without the second tab, it does save again once there's space.
- What it did: it took all 12 moves with no message, and showed 17 moves left. After the reload there were
  29 left, and the 12 were gone. A page test with `set_storage_full` shows the same.
- The second tab needn't be played in, if it opens on today's deal. I finished the long voyage on 3 January,
  failed to save move 41, dismissed the notice and freed the storage. On 4 January I opened and closed a second
  tab. In the first I chose "Today's deal", was told that my last map was kept, and made 12 moves. A reload
  lost all 12.

**2. A double click on a dialog's button also lays a cluster on the map behind it.**

- Input: with a mouse, at 1920 by 1000, open the long voyage at move 40, played on 3 January. Double-click the
  middle of "Keep building". Clicks 60, 120 and 250 ms apart all do it.
- Right answer: the result closes, and the map still has 40 moves and 208 wonder. The player aimed at a button,
  and README.md promises that the line below the map tells you first what a move would drain.
- What it did: it played and saved move 41, which took wonder from 208 to 76, and depth from 7 to 5. On
  4 January the page didn't open on today's deal, since the voyage had been built on. At 1366 by 768 the stray
  move leaves wonder at 208, so it's easy to miss. Undo takes it back, if it's noticed.
- At 1366 by 768, "Today's deal" likewise starts with 39 moves left. A stray move also follows "Resume" on
  a card that's over the map: the long voyage's 160 moves came back as 161, and its 1,774 wonder as 764.

**3. A newcomer's tab doesn't follow one that opens on today's deal, and then pulls it back to the old deal.**

- Input: in an empty browser, open the page on 3 January, make no move, and leave it open. On 4 January open
  a second tab, which shows "4 January 2027". Make a move in the first tab.
- Right answer: both are on 4 January. README.md says that a tab "that was left open follows when another
  opens on today's deal".
- What it did: the first stayed on "3 January 2027". After the move, the second changed to that deal too,
  with no message.

**4. The log's move numbers lose their first digit from move 1,000.** Earlier notes reported this too.

- Input: a voyage of 1,234 moves, at 1366 by 768.
- Right answer: the last entry is numbered "1234."
- What it did: it reads ".234.", as if it were move 234.

### For the owner to decide

- **A daily player fills the room in 30 days.** From then on each morning brings the old "Voyage complete",
  and "Today's deal wasn't started.", until they delete a chart. README.md chose this, so that nothing is lost.
- **A link holds up today's deal.** With no moves on yesterday's deal, open a friend's link and press "Back to
  my voyage". You're on the old deal with no message, which is the mistake that the ticket set out to stop.
  README.md chose this too.
- **A slow double tap can say yes to a loss.** At 390 by 844, "Delete it" appears just where the second card's
  "Delete" was, and "Go on and lose it" over the top half of "Random deal". A second tap within 250 ms is
  ignored, but one after 400 ms deleted the chart, or lost a voyage of 39 moves in a full room.
- **A save that's cut short loses the whole voyage, with no message.** The page shows a fresh deal, and the text
  is set aside where a player can't reach it. I had to damage the save by hand.
- **On a phone, the opening's messages cover part of the room.** With five charts at 390 by 844, they hide the
  newest chart's deal and wonder, and a third of the close button, until they fade.

## 8 January 2027, a second look, at e2aef9f

The code is as it was for the review above, and I didn't try its bugs again. I drove the built page in
Chromium, with touch and the pen emulated, and looked where that review hadn't. I tried these, and found
nothing but what's below:

- 1,200 random steps of placing, undo, redo, new voyages, Resume and View. At 48 stops, the map, animals, tree,
  log and hand matched a fresh load, and each of 709 moves gained or cost just what was forecast.
- Small and short windows, large default text, dark mode, pinching, a pen, and Caps Lock.
- Storage that's blocked outright, and coming Back to a cached page after another tab has played.
- The clocks going back, or the time zone changing, while the page is open.
- A link that opens while the page is asking about a loss, and a chart that another tab resumes meanwhile.
- Keeping, sailing and reloading the largest and smallest seeds, and the viewer's keys in its slider and tree.
- Speed. A step through a 1,000-move link takes half a second at most. A move at 2,000 takes under half a
  second, or about one if a second tab shares the process.

### Bugs, worst first

**5. In a small window that's a little wider than it's tall, the map shrinks to nothing.**

- Input: open the long voyage at move 39, by touch, at 412 by 360, which is about half of a phone's split
  screen. Tap the middle of the map. Or open it at 341 by 162, which is a 1366 by 650 window zoomed to 400%.
- Right answer: a map that can be played on, even if the page has to scroll, and a line below it that says
  "Careful!" and why. At 412 by 375, just 15 pixels taller, the map is 368 pixels wide.
- What it did: at 412 by 360 the map is 60 pixels wide, so a square is under 3. The forecast has no width, so
  a move that costs 65 wonder shows only "−65" on red, and Place. "Here's today's deal." is cut to "Here" and
  part of "toda". The map is 8 pixels wide at 360 by 310, and isn't there at all at 341 by 162 or 320 by 256.

**6. Pinching to zoom moves the cluster that's been aimed.**

- Input: by touch, at 390 by 844, open the long voyage at move 39. Tap the map at (59, 175), which aims the
  Cove, with "No ring closes, and nothing is lost." Put two fingers at (160, 257) and (230, 222), and spread
  them to (120, 277) and (270, 202).
- Right answer: the page zooms, and the cluster stays where it was aimed. README.md gives the pinch as the way
  to zoom on a phone, where a square is 17 pixels wide, and so it's how a player would check their aim.
- What it did: the page zoomed, and the cluster moved one square up and one to the right, where it reads
  "Careful! Loch Tealbourne drains into the sea." Of 22 pinches like it, 20 moved the cluster, and so did 2 of
  12 that zoomed back out. The forecast does follow the cluster, and nothing is placed until Place is pressed.

### For the owner to decide

- **Undo can lose a chart, with no question.** Resume the long voyage's chart of 40 moves, and hold Ctrl+Z to
  look back at its start. Then choose "Today's deal". The room is empty, and the map is gone for good.
  README.md says that a resumed chart leaves the room, and that undone moves aren't kept.
- **A pen that can't hover gets no warning in time.** One tap of a pen placed a cluster at once, and took the
  long voyage at move 160 from 1,774 wonder to 620. A finger would only have aimed. README.md says that a pen
  is a mouse.
- **On a phone that's held sideways, long forecasts are cut off.** At 844 by 340 and 667 by 330, nearly half of
  54 aims at move 38 overflowed the line, by up to two rows of text. "Careful!" and the cost still show, and the
  line has a scroll bar.
