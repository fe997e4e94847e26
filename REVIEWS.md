# Reviews

## 2027-01-08, at 8ffa547

Three bugs were found, and none is in the sailing rules or the times. A place is (meters to the
right, meters upwind).

### What was tried

All but the last of these were on the built page, in Chromium.

- The proved rules, against a separate model of the boat: 500 random races, with up to 12 turns, any
  current and the switch on or off; 400 runs on the diagram; and 110 felt winds, most near the bow.
  Every finish time, sum of legs and recommendation agreed, and no wind on the bow gave drive.
- The races of the ticket's cases, marks at the edges of the area, and a race left running while the
  chapter changed.
- Changing a finished race by a click, Undo, "Usual race" and another tab. None earned a tick.
- Two tabs, the Back button, full storage, dragging off the chart, a phone 390 pixels wide, clearing
  a diagram of 360 points and bringing it back, and starting over from each chapter.
- The second chapter's advice, at every sheet, from 25° to 180°, with four depths of board. It never
  said to move the sail away from the crew's trim.

### Bugs

**1. After a race, the chart can jump under the pointer, and a turn lands 130 m or more from where
it was put.**

- Input: in a window of 1280 × 720, open "The race", click at (330, 200), and race to the end. Scroll
  down 400 pixels, as you would to read Iracema's lessons. The whole chart is still in view. Drag the
  turn 6 pixels straight left.
- Right answer: the turn goes to (322, 200) and the course takes 360 s, as happens when the page is
  scrolled only 200 pixels. The pointer never moved up or down.
- What it did: the chart jumped up 103 pixels during the drag, and the turn was saved at (322, 68).
  The winning course could no longer be sailed. Undo is the way back.
- A click does it too, if the mouse slips by one pixel: one at (−200, 300) added a turn at
  (−199, 168). With "Iracema's legs" open and the page scrolled 500 pixels, the dragged turn landed
  on the beach, at (322, 0). The same happens at 1366 × 768.

**2. "Start over for the next sailor" can leave one of the last sailor's ticks.**

- Input: in a fresh browser, open "Speed diagram", and try 48° and then 90°. Press "Start over for
  the next sailor", and "Erase". Open "Speed diagram" again.
- Right answer: no ticks. The dialog says, "This erases your speed diagram, your course and your
  ticks".
- What it did: "Find a heading that passes 6 knots" is ticked and its lesson is showing, beside "There
  are no points yet". The tick is saved, and lasts through a reload.
- It happened on every try. It also happens after eight headings that end on 90°, and when another
  tab starts over while this one shows that diagram. It doesn't after 90° and then 48°, or 90° alone.

**3. Undo stops after 1000 steps, short of the last reload.** This one is small.

- Input: click at (330, 200), press "Clear", and move the mark with 1000 presses of Shift and an
  arrow key, which is about half a minute of holding them down. Press Undo until it's disabled.
- Right answer: the turn comes back on the way. README.md says, "Undo goes back as far as the last
  reload, or the last change in another tab."
- What it did: Undo was disabled after 1000 steps, and the cleared turn never came back.

### For the owner to decide

README.md allows each of these, but each could let a reader down.

- **Racing hard, Iracema still gives away a tack when the mark is far upwind.** With the mark at
  (0, 412), the switch on and one turn at (340, 206), the reader wins by 10 s, which is what the
  ticket set out to end. The result says, "With just one tack, she would have left the racing area",
  though the reader has just stayed inside it with one tack, on the same 48° and 59° that are shown
  for her. At (0, 440), one tack on 45° wins by 9 s. It's about 0.3% of all races. Should she point a
  little higher there, and tack once?
- **Racing hard, she starts on her shorter side in 34% of races,** where the ticket says the longer.
  With the mark at (200, 400), she sails 122 s left and then 228 s right. It's README.md's open
  question, and has no answer yet.
- **A turn that's dragged onto the mark can strand the boat there.** With turns at (330, 200) and
  (2, 397), the boat is 4 m from the mark at 358 s, ahead of Iracema, and the result is "You got
  stuck on leg 3". That leg is hidden under the turn.
- **A boat that reaches the mark first can lose.** With turns at (330, 200), (0, 400) and (150, 400),
  it's on the mark at 360 s, finishes at 476 s, and loses to her 371 s.
- **The gold lines of a very high heading are raced on another one.** With only 30° tried, the hint
  is "Your best heading, 30°, makes a track of 56°". A leg on that track is sailed on 43°, and much
  faster, so the reader doesn't get to see what 30° would cost.

## 2027-01-08, at 29ee478

This second review looked where the first didn't. It found four more bugs, and none is in the
times or the recommendation. The code hasn't changed since the first review, so its three stand.

### What was tried

All of these were on the built page, in Chromium. Phones and touches were emulated.

- Swipes, taps and interrupted touches, on phones held upright and sideways. No chapter overflows
  sideways at eight widths from 320 to 1024 pixels.
- The mouse and the keys together, on turns that overlap. Also 7,400 random presses, drags, keys and
  changes of chapter, many in the middle of a drag. None gave an error, and the chart's turns and
  mark matched the saved ones whenever no drag was on.
- 150 courses with legs that run downwind, in any current, and their mirror images. Every table
  added up to its finish time, and mirroring changed neither boat's time. In all 21 currents, both
  edges of the dark water agree with what can be sailed.
- Changing a finished race by Delete, "Remove turn", the switch and the current. None earned a tick.
- Blocked storage, old and damaged saved courses, a Brazilian locale and forced colors.
- The diagram's table with 360 rows, clearing the diagram twice and bringing both back, and bringing
  it back from another chapter. With 360 points, a key on the heading takes about 40 ms.

### Bugs

**1. On a phone that's held sideways, the drawing blocks scrolling, and the swipes change the saved
course.**

- Input: on a touch screen of 844 × 390, with one turn at (330, 200), open "The race". Swipe up the
  middle of the screen four times, by 200 pixels each, to reach "Start the race".
- Right answer: the page scrolls to the buttons, and the course stays as it was. Held upright, or at
  932 × 430, the same swipes get past the chart and add no turn.
- What it did: only the first swipe scrolled. Each of the others saved a turn at (0, 440). The chart
  is 812 × 677 pixels, so it can fill the screen, and then no swipe on it scrolls either way. Undo is
  out of reach below it. The way out is to turn the phone, or to find the 16-pixel margin.
- The same happens at 740 × 360 and 667 × 375. The other three chapters block scrolling too, and on
  the speed diagram the swipes add a point.

**2. Where turns overlap, Delete and the arrow keys act on a different turn from the one that was
just dragged.**

- Input: in the usual race, press "Add turn" five times, which puts turns 3 and 5 at (200, 400).
  Drag from there to (300, 350), and press Delete.
- Right answer: the dragged turn goes. It's the one that's shown in orange, and the one that "Remove
  turn" removes.
- What it did: the dragged turn stayed, and turn 5, at (200, 400), was deleted. The down arrow
  likewise moved turn 5, to (200, 395). Undo is the way back.
- The turns needn't be in the same place. With two at (300, 200) and (305, 210), dragging the first
  away and pressing Delete removed the second.

**3. Running downwind, a sail that's hauled right in is said to be drawing, and a looser one to be
too tight.**

- Input: in "Drive and slip", lower the board fully, steer to 180°, and set the sail to 35°, and then
  to 5°.
- Right answer: if 35° is too tight, so is 5°. The best trim there is 90°, for 4.79 knots.
- What it did: at 35° and 4.29 knots it said, "The sail is too tight, and has stalled. Let it out."
  At 5° and 2.01 knots it said, "The sail is drawing", just as it does of a good trim. So hauling in,
  the wrong way, looks like the cure.
- The chapter's opening sail of 17° does it too. With the board down, that's "too tight" at a
  heading of 165°, and "drawing" at 170°, 175° and 180°.

**4. If a touch on the current's slider is interrupted, the current is raced but never saved.** This
one is small.

- Input: on a phone, with one turn at (330, 200), slide the current to 0.8 knots to the right, and
  have the system cancel the touch (`touchcancel`) before the finger lifts. Race, and reload.
- Right answer: the current that's shown is kept, and can be undone. README.md says that the browser
  keeps "your course with its mark, current and switch".
- What it did: the page showed 0.8 knots and raced in it, but Undo stayed disabled. After the reload
  there was no current, and there had been no warning.

### For the owner to decide

README.md allows each of these, but each could let a reader down.

- **A tap that's meant to select a turn can move it by up to 40 m.** On a phone 390 pixels wide, a
  turn is 11 pixels across. A tap 17 pixels from the one at (330, 200), which slipped by one pixel,
  moved it to (312, 228), and called off the finished race. A mouse does the same. The mark ignores
  a slip of under 5 m. Should a turn?
- **The keys don't reach a turn that has just been clicked onto the sea.** It's orange, and the
  introduction says to move it "with the arrow keys", but the down arrow scrolls the page and Delete
  does nothing, until it's clicked again. With the keys alone, "Remove turn" has the opposite
  trouble: tabbing to it selects the last turn on the way.
- **The lesson for a mark to one side can contradict the race that earns it.** With the mark at
  (100, 440), 1.0 knots to the right and one turn at (−303, 250), the reader wins, and is told that
  "a zigzag needs longer on that side's tack". The mark is on the right, and she has just sailed
  219 s left and 166 s right. Should the lesson say "with no current"?
- **"Add turn" can hide a leg that can't be sailed.** With the mark at (200, 104), one press puts a
  turn 4 m below it. The course looks like one good leg, and the page says, "Leg 2 is too close to
  the wind". A click there is refused for just this reason.
