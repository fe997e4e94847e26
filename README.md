# Sailing Toward the Wind

A page that shows how a jangada, the sailing raft of northeastern Brazil, makes headway against the
wind. It's written in Stet and needs no server. Stet's pages are experimental, and this one has only
been tried in Chromium.

1. **The felt wind.** Drag the true wind and the boat's motion, and see what they add up to.
2. **Drive and slip.** Steer, trim the sail and lower the centerboard, and watch the force split.
3. **Speed diagram.** Each heading that you try adds a point, and the highest is recommended.
4. **The race.** Place the mark, set a current, choose whether Iracema races hard, click a zigzag
   onto the bay, and race it against the model's best steady angle.

In the first three chapters, sliders do all that dragging does. In the race, the arrow keys move the
turn or the mark that has the focus by 5 m, or by 1 m with Shift, and Delete removes a turn. The
browser keeps your diagram, your course with its mark, current and switch, and the goals that you've
met, and its tabs share them. Undo goes back as far as the last reload, or the last change in
another tab, up to 1000 steps.

    stet run --watch    # serves the page, and needs Node 22.15 or later
    stet test           # runs the tests, and needs Chromium
    stet prove          # proves the claims
    stet release        # writes the site to site/dist

## The rules that it keeps

The proofs are about the model's answers. They don't cover what's drawn, what the browser saves, or
a calculation that stops with an error.

**The boat never gains drive while pointing straight into the wind it feels.**

- Proved: a felt wind within 2.5° of the bow gives a drive of zero or less, at any strength and any
  trim, and from 0.01 to 1000 knots it pushes the boat back (`sail.stet`). The goal whose lesson is
  "no trim will ever get drive" is met in just that band (`goals.stet`).
- Only tested: working out the felt wind, that the slope which marks the band's edge is 2.5°, and
  getting drive at other angles.
- Checked by the build: that each sheet holds the boom off the centerline, which the proof relies
  on.

**The recommended heading is the tested one with the best progress upwind after sideways slip.**

- Proved: there's a recommendation just when some run gains ground, at 0.005 knots or more. It's a
  run that was tried, and no other gains more, by however little (`notes.stet`). An exact tie goes
  to the faster boat (`logbook.stet`).
- Proved: each heading tried has one point, with 180° left and right counted as one, and each point
  is a run that was tried. Adding runs never loses a heading, or its best progress upwind
  (`notes.stet`, `logbook.stet`).
- Proved: no whole heading from 0° to 180° gains more than the model's best, with the crew's trim
  and the board down (`survey.stet`).
- Only tested: the trigonometry that takes the slip off a run's progress, that each control saves
  the run that it shows, and the trip to the browser's storage and back.

**Leg times and turning penalties add up to the finish time in whole seconds.**

- Proved: the legs run without a gap from the start, through every drawn turn in order, to the mark.
  The first has no penalty, and each later one pays for the turn from the heading before it
  (`course.stet`). That's 10 seconds for a change of sides, 2 for any other turn, and 0 for none.
  The finish time and the clock after each leg are the sums, and a course has a finish time just
  when every leg has a time (`timetable.stet`). In the replay, a boat ends each leg on the second
  that the sum gives, and finishes on the second of its finish time and no sooner (`replay.stet`).
- Proved: between any two finishes, the differences in sailing and in turning are exact, and add up
  to the margin (`timetable.stet`).
- Only tested: whether a leg can be sailed at all, and its track, side, heading and time, with or
  without a current. So the sums are proved, but the leg times that go into them aren't. Also only
  tested are where a boat is partway along a leg, the words of the result, editing the course, and
  running the clock.
- Checked as the page runs: that the model can sail upwind and downwind.

**In every race that can be set, Iracema reaches the mark without leaving the racing area, timed by
the same rules as the reader.**

- Proved, with the switch on or off: her legs run without a gap from the start to the mark, and get
  their headings, times and penalties by the reader's rules. She's never slower than one straight
  leg to the mark. If racing hard changes her course, the new one has at most one turn
  (`rival.stet`).
- Checked in each race: that she can sail her course, or else the page stops with an error. Racing
  hard, she also checks that her one tack is inside the area, and sails as with the switch off if
  neither side has room. So it's proved that any new course the switch gives her stays inside.
- Only tested, but for every mark in every current, with the switch on and off: that she can always
  sail her course, and that her two-tack zigzag stays in the area. So is the rest of how she sails:
  holding 48°, the side that she starts on, and tacking just once when she races hard and has room.

**Mirroring the mark, the current and the turns, left for right, changes neither finish time.**

- Only tested: Iracema's in every race, with the switch on and off, and the reader's on generated
  courses and on a grid of legs in every current.

**In the usual race, every course and Iracema take the times that they did before races could be
set.**

- Only tested: Iracema's three legs, and every leg that can be drawn, against a copy of the old
  timing.

**With "Iracema races hard" off, both boats take the times that they did before there was a switch.**

- Only tested: Iracema's time in every race, against a plain model that the old code also matched.
  The reader's legs have the same tests as before, and the switch doesn't affect them (see the next
  rule).

**The switch never changes the reader's legs or times, and turning it on never makes Iracema finish
later.**

- Proved: the reader's legs have the same ends, headings, turns and times with the switch on or off
  (`course.stet`). Iracema finishes no later with it on, since she compares the two courses in each
  race and keeps the quicker (`rival.stet`).
- Only tested: that the page's switch is the one that she obeys, saving, sharing and undoing it, and
  the result's count of her tacks.

**The "Add turn" button never goes past the mark, and the leg to its turn can be sailed.**

- Proved: its turn is no further upwind than the mark, and the leg to it gains at most a meter for
  every two across, to the nearest meter (`course.stet`). A turn that's clicked onto the sea has
  neither limit.
- Only tested: that such a leg can be sailed in every current.

**Only a win earns a tick for beating Iracema.**

- Proved: given both finish times, a race earns such a tick just when it was won, with the mark or
  the current that the goal asks for (`goals.stet`).
- Only tested: that the race has to be run first, and keeping ticks.

**After starting over, there's no tick until the next sailor earns it.**

- Only tested: from each chapter, with a goal met on the controls of all four, and whether this tab
  or another starts over. A tab that loses a tick puts its controls back as they were at first.

Page tests read back the figures, arrows, points, tables and results, and measure the labels of
legs, spokes, forces and the scale on a phone that's 390 pixels wide. The room for the chart's keys
and names is tested at every place that the mark can take, and measured at eight. Tests also check
the angles in Iracema's advice against the model.

Three more things are only tested, but at every heading from 0° to 180°, with every sheet and depth
of board: that the boat settles where its forces balance, that a sail that's tighter than one called
too tight is called that too and is drawn as stalled, and that no sheet does better than the crew's
trim. Up to 60°, better means more progress upwind, and further off it's the crew's own measure of
speed with little slip. The model's numbers are plausible, and weren't measured on a real jangada.

## Pressing and dragging

- Every drawing stays still on the screen while it's pressed or dragged, even if the page is
  scrolled meanwhile. Nor does it jump when it's let go: if the words around it have got longer, the
  page scrolls to make up for them, and if shorter, their room is kept until it's out of sight.
- A finger that lands within reach of a turn, the mark or a ring drags it, in any direction. That
  reach is the mouse's, which is 40 m on the chart. Anywhere else, even on a slider, a swipe up or
  down scrolls the page and changes nothing, and so does a touch that stops the page gliding. A tap,
  or a drag that sets off sideways, does what the mouse would.
- The turn or the mark that was just placed, pressed or dragged gets the focus, and so the keys,
  even if another turn lies over it. Once Delete has removed a turn, the keys act on no other until
  one is chosen.

These are only tested, in Chromium with emulated touches, and in every chapter that they apply to.
The touch that stops a glide was only tried by hand, since a page test can't make the page glide.

## Setting a race

- The mark stays within 340 m to either side, and from 100 to 440 m upwind. Moving it leaves the
  turns where they are. A press takes the nearer of a turn and the mark, and the turn if they're
  level.
- The current runs straight across the bay, at up to 1.0 knots either way, in tenths. The wind is
  measured from the moving water, so the first three chapters don't depend on it.
- The current carries a boat only while it sails. A leg's track is over the ground, and the boat
  takes the quickest heading that holds it. Tacks go by the side that the bow points to. The dark
  water and the gold lines allow for the current.
- Iracema starts on the side where she must sail for longer, or the left if they're level. She sails
  half of that, all of the other side, and then the rest. She takes one straight leg instead if no
  such zigzag reaches the mark, or if that leg can be sailed and finishes no later.
- With the switch "Iracema races hard" on, she holds her best heading and stays in the racing area.
  She sails her longer side first and tacks once. If that would leave the area, she sails her
  shorter side first. If that would too, as with the mark 412 m or more dead upwind and no current,
  she tacks twice, as with the switch off. She takes one straight leg by the same rule as above.
- The result says how many times she tacked, with the switch on or off. If she raced hard and still
  tacked twice, it says that one tack on her heading of 48° would have taken her out of the area.
  The reader may still fit one in, by pointing higher.
- Changing the mark, the current or the switch calls off a race, and is one step to undo, even a
  whole drag. "Clear" removes only the turns, "Usual race" puts the mark 400 m dead upwind with no
  current and the switch off, and starting over resets them all. A course that was saved without a
  mark opens in the usual race, and one that was saved without the switch opens with it off.
- Beating her with the mark 100 m or more to one side earns a tick, and so does beating her in a
  current of 0.5 knots or more. One win can earn both, and the other goals count in any race. With
  the switch on or off, a win is judged against the time that she took in that race.
- "Add turn" never goes further upwind than the mark, and the leg to its turn can always be sailed.

## What was decided where the brief is silent

- The rival, Iracema, holds the best of all the whole headings that the model tests by itself, which
  is 48°. Your own best heading appears in the race as guide lines, along the track that it takes
  with the race's trim.
- In the usual race she tacks at a quarter and at three quarters of the way upwind, and takes 371
  seconds. So one tack beats her, but only near the best angle. A tick that's been earned stays
  until you start over.
- Her lesson on tacking has one wording, which is true with the switch on or off. It says that the
  room for one tack is room at her angle.
- The third chapter's introduction names 48° only once the best angle's tick has been earned.
- After a race, each leg's label says that it's yours, since it may lie across Iracema's trail.
- When both boats finish, the result says how many more or fewer seconds you spent sailing, and how
  many turning, or that you were level. A stuck boat gets no such comparison.
- The second chapter draws the force from the belly of the sail, with all three arrows at one scale.
- After the first chapter the wind is a steady 14 knots. Runs in the second and third chapters add
  points. The first adds none, since there you choose the boat's speed yourself.
- A heading that's tried again keeps its better run. That's the one with more progress upwind, or
  the faster one if they're level or neither gains any. Progress is compared before it's rounded,
  so 49° is recommended over 50° though both show 2.22 knots. What shows as 0.00 counts as none.
- In the race, both boats are well trimmed, have their boards down, and point high enough to cancel
  their slip. With no current, a boat gets stuck at a track within about 53° of the wind, which no
  heading holds with that trim. The edge is at 52.8°, so a track that shows as 53° may be on either
  side of it. A looser sail could hold 51.5°, more slowly.
- A leg's heading is where the bow points, and its track is the drawn leg's angle to the wind, to
  the nearest degree. Labels and tables give both, and a leg that's too close has only a track. A
  leg that's under 110 m, or whose label has no room clear of other words, is left to the table.
- Each leg is rounded up to a whole second. Changing sides costs 10 seconds, even with the wind
  behind, and any other change of heading costs 2. A course has at most 12 turns, and changing it
  calls off a race. Straight upwind is on neither side, so turning to it or from it costs 2.
- A click within 40 m of the start or the mark adds no turn, though one can be dragged there. A
  press on the mark moves it only once the pointer has gone 5 m, so a click leaves it where it is.
- "Add turn" goes 200 m to one side and then the other. Once its turns are level with the mark they
  go straight across, so later ones lie on top of earlier ones.
- The wind's key and the clock leave their corners when the mark needs the room. The names of the
  mark and the boats change sides, or move down, to stay on the chart and off other words.
- The banner says that the quickest way upwind points well away from the wind, where the brief says
  the mark, since a mark to one side may be best sailed to directly.
- Touching the mark doesn't end the race. A course that passes over it and goes on isn't finished
  until its last leg ends there.
- 180° left and 180° right are one heading on the diagram, with one point and one row, which shows
  the side that its better run was sailed on. In the race they're still two sides.
- The diagram's spokes measure the track. Its line joins neighboring headings that are at most 30°
  apart, and breaks at a run that drifts backward, which is one whose speed ahead shows as negative.
- A felt wind that's 2.5° or less off the bow counts as straight ahead.

## The code

In `site/src`, `rules/` has the model and its claims, `drawing/` has the pictures, and `chapters/`
has the four screens. `notebook.stet`, `plan.stet` and `regatta.stet` hold the shared state.

The page uses Stet's look, tabs, dialog, toasts, icons, data table and undo. It leaves out
widgets/shortcuts, since its only keys belong to the focused turn or mark, and extra/zoomable, since
each drawing fits its frame and a drag there already moves an arrow, a turn or the mark.
