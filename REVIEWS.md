# Reviews

## 2027-01-08, at 8ffa547

Three bugs were found, and none is in the sailing rules or the times. A place is (meters to the
right, meters upwind).

### What was tried

All but the last of these were on the built page, in Chromium.

- The proved rules, against a separate model of the boat: 500 random races, with up to 12 turns, any
  current and the switch on or off; 400 runs on the diagram; and 110 felt winds, most near the bow.
  Every finish time, sum of legs and recommendation agreed, and no wind on the bow gave drive.
- The races of the ticket's cases, marks at the edges of the area, and a race left running while the
  chapter changed.
- Changing a finished race by a click, Undo, "Usual race" and another tab. None earned a tick.
- Two tabs, the Back button, full storage, dragging off the chart, a phone 390 pixels wide, clearing
  a diagram of 360 points and bringing it back, and starting over from each chapter.
- The second chapter's advice, at every sheet, from 25° to 180°, with four depths of board. It never
  said to move the sail away from the crew's trim.

### Bugs

**1. After a race, the chart can jump under the pointer, and a turn lands 130 m or more from where
it was put.**

- Input: in a window of 1280 × 720, open "The race", click at (330, 200), and race to the end. Scroll
  down 400 pixels, as you would to read Iracema's lessons. The whole chart is still in view. Drag the
  turn 6 pixels straight left.
- Right answer: the turn goes to (322, 200) and the course takes 360 s, as happens when the page is
  scrolled only 200 pixels. The pointer never moved up or down.
- What it did: the chart jumped up 103 pixels during the drag, and the turn was saved at (322, 68).
  The winning course could no longer be sailed. Undo is the way back.
- A click does it too, if the mouse slips by one pixel: one at (−200, 300) added a turn at
  (−199, 168). With "Iracema's legs" open and the page scrolled 500 pixels, the dragged turn landed
  on the beach, at (322, 0). The same happens at 1366 × 768.

**2. "Start over for the next sailor" can leave one of the last sailor's ticks.**

- Input: in a fresh browser, open "Speed diagram", and try 48° and then 90°. Press "Start over for
  the next sailor", and "Erase". Open "Speed diagram" again.
- Right answer: no ticks. The dialog says, "This erases your speed diagram, your course and your
  ticks".
- What it did: "Find a heading that passes 6 knots" is ticked and its lesson is showing, beside "There
  are no points yet". The tick is saved, and lasts through a reload.
- It happened on every try. It also happens after eight headings that end on 90°, and when another
  tab starts over while this one shows that diagram. It doesn't after 90° and then 48°, or 90° alone.

**3. Undo stops after 1000 steps, short of the last reload.** This one is small.

- Input: click at (330, 200), press "Clear", and move the mark with 1000 presses of Shift and an
  arrow key, which is about half a minute of holding them down. Press Undo until it's disabled.
- Right answer: the turn comes back on the way. README.md says, "Undo goes back as far as the last
  reload, or the last change in another tab."
- What it did: Undo was disabled after 1000 steps, and the cleared turn never came back.

### For the owner to decide

README.md allows each of these, but each could let a reader down.

- **Racing hard, Iracema still gives away a tack when the mark is far upwind.** With the mark at
  (0, 412), the switch on and one turn at (340, 206), the reader wins by 10 s, which is what the
  ticket set out to end. The result says, "With just one tack, she would have left the racing area",
  though the reader has just stayed inside it with one tack, on the same 48° and 59° that are shown
  for her. At (0, 440), one tack on 45° wins by 9 s. It's about 0.3% of all races. Should she point a
  little higher there, and tack once?
- **Racing hard, she starts on her shorter side in 34% of races,** where the ticket says the longer.
  With the mark at (200, 400), she sails 122 s left and then 228 s right. It's README.md's open
  question, and has no answer yet.
- **A turn that's dragged onto the mark can strand the boat there.** With turns at (330, 200) and
  (2, 397), the boat is 4 m from the mark at 358 s, ahead of Iracema, and the result is "You got
  stuck on leg 3". That leg is hidden under the turn.
- **A boat that reaches the mark first can lose.** With turns at (330, 200), (0, 400) and (150, 400),
  it's on the mark at 360 s, finishes at 476 s, and loses to her 371 s.
- **The gold lines of a very high heading are raced on another one.** With only 30° tried, the hint
  is "Your best heading, 30°, makes a track of 56°". A leg on that track is sailed on 43°, and much
  faster, so the reader doesn't get to see what 30° would cost.
