# Sailing Toward the Wind

This page shows how a jangada, the sailing raft of northeastern Brazil, makes headway against the
wind. It's for a racer to use with her younger crew, who learn by trying things in four chapters.

1. **The felt wind.** Drag the true wind and the boat's motion, and see what they add up to.
2. **Drive and slip.** Steer, trim the sail and lower the centerboard, and watch the force split.
3. **Speed diagram.** Each heading that you try adds a point, and the highest is recommended.
4. **The race.** Draw a zigzag to the mark, and race it against the coach, Mestra Iracema. You can
   move the mark, set a current, and have her race hard.

The model's numbers are plausible, and weren't measured on a real jangada.

## Running it

The page is written in Stet and needs no server. Stet's pages are experimental, and this one has
only been tried in Chromium. Run these commands from the project's top folder.

    stet run --watch    # serves the page at http://127.0.0.1:8080, and needs Node 22.15 or later
    stet test           # runs the tests, and needs Chromium
    stet prove          # proves the claims
    stet release        # writes the site to site/dist

## Sailing a first race

1. Open "The race". If the page has been used before, first press "Start over for the next sailor".
   The mark is 400 m dead upwind, and the page says that the straight line is too close to sail.
2. Press "Add turn" twice, and then "Start the race". You finish in 384 seconds, and Iracema in 371.
3. Press "Clear", and then "Add turn" once. Press the right arrow key 26 times and the up arrow 20
   times, which moves the turn to 330 m right and 200 m upwind.
4. Press "Start the race". Your two legs take 175 seconds each and your tack takes 10, so you finish
   in 360. The page says, "You win by 11 seconds!"

## What is proved, and what is only tested

The proofs are about the model's answers. They don't cover what's drawn, what the browser saves, or
a calculation that stops with an error. Any rule that isn't called proved here is only tested.

**The boat never gains drive while pointing straight into the wind it feels.**

- A felt wind within 2.5° of the bow counts as straight ahead. It's proved to give no drive at any
  strength or trim, to push the boat back from 0.01 to 1000 knots, and to be just where the goal
  about it is met. The proof relies on the build's check that the boom stays off the centerline.
- Working out the felt wind, that the edge is at 2.5°, and drive at other angles are only tested.

**The recommended heading is the tested one with the best progress upwind after sideways slip.**

- It's proved that there's a recommendation just when some run gains 0.005 knots or more, that it's
  a run that was tried, and that no other gains more. An exact tie goes to the faster boat.
- It's proved that each heading tried has one point, that each point is a run that was tried, and
  that adding runs never loses a heading or its best progress.
- It's proved that no whole heading from 0° to 180° gains more than the model's best, with the
  crew's trim and the board down.
- Taking the slip off a run's progress, and saving the run that's shown, are only tested.

**Leg times and turning penalties add up to the finish time in whole seconds.**

- It's proved that the legs run without a gap from the start, through every turn in order, to the
  mark, and that each but the first pays the right penalty for its turn.
- It's proved that the finish time and the clock after each leg are the sums, and that a course has
  a finish time just when every leg has a time. The replay keeps to those seconds, and the
  differences in sailing and in turning add up exactly to the margin between two boats.
- The leg times themselves are only tested, as are whether a leg can be sailed, its track, side and
  heading, and where a boat is partway along it. The page checks as it runs that the model can sail
  upwind and downwind.

**Iracema reaches the mark without leaving the racing area, timed by the same rules as you.**

- It's proved that her legs run without a gap from the start to the mark, that they're timed as
  yours are, and that she's never slower than one straight leg.
- That she can always sail her course, that her two tacks stay in the area, and the rest of how she
  sails are only tested, but in every race that can be set. The page also checks the first of these
  in each race, and would stop with an error.

**The switch "Iracema races hard" never changes your legs or times, or makes her finish later.**

- Both are proved, and so is that any new course it gives her has at most one turn and stays in the
  area. Her part holds because she checks the area and compares the two courses in each race.
- That the page's switch is the one that she obeys is only tested.

**Mirroring the mark, the current and the turns, left for right, changes neither finish time.**

- This is only tested, in every race for her, and on generated courses and a grid of legs for you.

**The "Add turn" button never goes past the mark, and the leg to its turn can be sailed.**

- It goes 200 m to one side and then the other. Once its turns are level with the mark they go
  straight across, so later ones lie on top of earlier ones.
- It's proved that its turn is no further upwind than the mark, and that the leg gains at most a
  meter for every two across, to the nearest meter. A clicked turn has neither limit.
- That such a leg can be sailed in every current is only tested.

**Only a win earns a tick for beating Iracema.**

- Given both finish times, it's proved that a race earns such a tick just when it was won, with the
  mark or the current that the goal asks for.
- That the race has to be run first is only tested.

Three things about the boat are only tested, but at every heading from 0° to 180°, with every sheet
and depth of board. It settles where its forces balance. A sail that's tighter than one called too
tight is called that too, and is drawn as stalled. And no sheet does better than the crew's trim,
which means more progress upwind up to 60°, and speed with little slip further off.

Page tests read back the figures, drawings, tables and results, check the angles in Iracema's advice
against the model, and measure the labels on a phone that's 390 pixels wide. Their touches are
emulated. They can't make the page glide or press the middle button, so those were tried by hand.

## The other rules

### The wind and the speed diagram

- After the first chapter the wind is a steady 14 knots. It's measured from the moving water, so the
  first three chapters don't depend on the race's current.
- The second chapter draws the force from the belly of the sail, with all three arrows at one scale.
- Runs in the second and third chapters add points. The first adds none, since there you choose the
  boat's speed yourself.
- A heading that's tried again keeps its better run. That's the one with more progress upwind, or
  the faster one if they're level or neither gains any. Progress is compared before it's rounded, so
  49° is recommended over 50° though both show 2.22 knots. What shows as 0.00 counts as none.
- On the diagram, 180° left and right are one heading, whose row shows the side of its better run.
  In the race they're still two sides.
- The spokes measure the track. The line joins neighboring headings that are at most 30° apart, and
  breaks at a run whose speed ahead shows as negative.
- The third chapter's introduction names 48° only once the best angle's tick has been earned.
- The banner says that the quickest way upwind points well away from the wind, where the brief says
  the mark, since a mark to one side may be best sailed to directly.

### Setting a race

- The mark stays within 340 m to either side, and from 100 to 440 m upwind. Moving it leaves the
  turns where they are.
- The current runs straight across the bay, at up to 1.0 knots either way, in tenths.
- "Usual race" puts the mark 400 m dead upwind, with no current and the switch off. "Clear" removes
  only the turns.
- A course has at most 12 turns. A click within 40 m of the start or the mark adds none, though one
  can be dragged there.
- Changing the turns, the mark, the current or the switch calls off a race.

### Sailing and timing

- Both boats are well trimmed and have their boards down. A leg's track is its angle to the wind
  over the ground, and its heading is where the bow points. A boat takes the quickest heading that
  holds the track against its slip and the current, which carries it only while it sails.
- With no current, a boat gets stuck on a track within 52.8° of the wind, so one that shows as 53°
  may be on either side of that edge. A looser sail could hold 51.5°, more slowly.
- Each leg is rounded up to a whole second. Changing the side that the bow points to costs 10
  seconds, even with the wind behind, and any other change of heading costs 2. Straight upwind is on
  neither side, so turning to it or from it costs 2.
- A course that passes over the mark and goes on isn't finished until its last leg ends there.

### Iracema's course

- She holds 48°, which is the best of all the whole headings that the model tests by itself.
- She starts on the side where she must sail for longer, or the left if they're level. She sails
  half of that, all of the other side, and then the rest. In the usual race, those tacks come at a
  quarter and three quarters of the way upwind, and one tack beats her only near the best angle.
- Racing hard, she sails her longer side first and tacks once. If that would leave the racing area,
  she sails her shorter side first. If that would too, as with the mark 412 m or more dead upwind
  and no current, she tacks twice as usual.
- Either way, she takes one straight leg instead if no such zigzag reaches the mark, or if that leg
  can be sailed and finishes no later.

### The chart and the result

- The gold lines follow the track that your best heading takes with the race's trim. They and the
  dark water allow for the current.
- Labels and tables give each leg's heading and track to the nearest degree, and only the track if
  it's too close. A leg that's under 110 m, or whose label has no clear room, is left to the table.
  After a race, each label says that it's yours, since it may lie across Iracema's trail.
- The wind's key and the clock leave their corners when the mark needs the room. The names of the
  mark and the boats change sides, or move down, to stay on the chart and off other words.
- When both boats finish, the result says how many more or fewer seconds you spent sailing and
  turning, or that you were level. A stuck boat gets no such comparison.
- The result says how many times Iracema tacked. If she raced hard and tacked twice, it says that
  one tack on her heading would have left the area. You may still fit one in, by pointing higher.

### Pressing, dragging and the keys

- In the first three chapters, sliders do all that dragging does.
- Every drawing stays still on the screen while it's pressed, even if the page is scrolled. Nor does
  it jump when it's let go. If the words around it have got longer, the page scrolls to make up for
  them, and if shorter, their room is kept until it's out of sight.
- A press takes the nearer of a turn and the mark within 40 m, and the turn if they're level. The
  mark moves only once the pointer has gone 5 m, so a click leaves it where it is.
- A finger that lands within the mouse's reach of a turn, the mark or a ring drags it in any
  direction. Anywhere else, even on a slider, a swipe up or down scrolls the page and changes
  nothing. A tap, or a drag that sets off sideways, does what the mouse would. A touch that stops
  the page gliding changes nothing.
- The turn or the mark that was just placed, pressed or dragged gets the keys, even if another turn
  lies over it. The arrows move it by 5 m, or by 1 m with Shift. Delete or Backspace removes a turn,
  and the keys then act on no other until one is chosen.

### Ticks

- Beating Iracema with the mark 100 m or more to one side earns a tick, and so does beating her in a
  current of 0.5 knots or more. One win can earn both, and the other goals count in any race.
- A win is judged against the time that she took in that race, with the switch on or off.
- Her lesson on tacking has one wording, which is true with the switch on or off. It says that the
  room for one tack is room at her angle.

### Saving, Undo and starting over

- The browser keeps your diagram, your ticks, and your course with its mark, current and switch. Its
  tabs share them. A course that was saved without a mark opens in the usual race, and one that was
  saved without the switch opens with it off.
- Each change to the course or the race is one step to undo, even a whole drag. Undo goes back as
  far as the last reload, or the last change in another tab, up to 1000 steps.
- A tick stays until you start over, which erases the diagram, the ticks and the course, and brings
  back the usual race. Any tab that loses a tick puts its controls back as they were at first, so
  there's no tick until the next sailor earns it.

## Known limits

- If a touch on the current's slider is cancelled, that current is shown and raced, but not saved.
- A press beside a turn that slips moves the turn to the pointer.
- A turn that's dragged or added very near the mark can hide a leg that can't be sailed.
- Tabbing to "Remove turn" selects the last turn on the way.
- The lesson for a mark to one side takes no account of the current.
- The gold lines of a very high heading are raced on a quicker one.

## The code

All of these are in `site/src`, and `app.stet` puts them together.

| Where | What it holds |
|-|-|
| `rules/` | The model of the boat and the race, with all of the claims |
| `chapters/` | The four screens, and the diagram's table |
| `race/` | The race's chart, pointer, keys, guides, toolbar, settings, commentary and tables |
| `drawing/` | The pictures, and how they're pressed (`stage`, `finger`) and kept still (`frame`) |
| `controls.stet`, `figures.stet` | The sliders and readings, and how numbers are written |
| `notebook.stet` | The saved diagram and ticks |
| `plan.stet` | The saved course, with its drags, edits and Undo |
| `regatta.stet` | The race's clock and its two boats |
| `coach.stet`, `starting_over.stet` | Giving ticks, and erasing a sailor's work |
| `about.stet` | The notes at the foot of the page |

Tests sit beside what they test. They work the page with `driving.tests`, and read it back with
`reading.tests`. In them, a *place* is (meters to the right, meters upwind) in the bay, and a *point*
is a drawing's (x, y), where y runs down.

The page uses Stet's look, tabs, dialog, toasts, icons, data table and undo. It leaves out
widgets/shortcuts, since its only keys belong to the focused turn or mark, and extra/zoomable, since
each drawing fits its frame and a drag there already moves an arrow, a turn or the mark.
