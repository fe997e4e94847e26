# Sailing Toward the Wind

A page that shows how a jangada, the sailing raft of northeastern Brazil, makes headway against the
wind. It's written in Stet and needs no server. Stet's pages are experimental, and this one has only
been tried in Chromium.

1. **The felt wind.** Drag the true wind and the boat's motion, and see what they add up to.
2. **Drive and slip.** Steer, trim the sail and lower the centerboard, and watch the force split.
3. **Speed diagram.** Each heading that you try adds a point, and the highest is recommended.
4. **The race.** Click a zigzag onto the bay, and race it against the model's best steady angle.

In the first three chapters, sliders do all that dragging does. In the race, the arrow keys move the
turn that has the focus, and Delete removes it. The browser keeps your diagram and the goals that
you've met, but not your course.

    stet run --watch    # serves the page, and needs Node 22.15 or later
    stet test           # runs the tests, and needs Chromium
    stet prove          # proves the claims
    stet release        # writes the site to site/dist

## The rules that it keeps

**The boat never gains drive while pointing straight into the wind it feels.**
It's proved that a felt wind from dead ahead gives no forward drive, at any strength and any trim
(`sail.stet`). Working out the felt wind is only tested, and so is getting drive at other angles.

**The recommended heading is the tested one with the best progress upwind after sideways slip.**
It's proved that the recommendation is a logged run, that no logged run has more progress upwind,
and that there's a recommendation just when some run gains ground. It's also proved that logging a
run gives its heading a point, and never loses ground that an earlier run gained (`logbook.stet`).
The trigonometry that takes the slip off a run's progress is only tested, and so is saving the runs.

**Leg times and turning penalties add up to the finish time in whole seconds.**
That's proved of the finish time and of the clock after each leg. It's also proved that a course has
a finish time just when every leg has a time (`timetable.stet`). Finding each leg's time and turn
from the drawn course is only tested.

No proof covers what's drawn. Page tests read back the figures, arrows, points, tables and results.
That the boat settles where its forces balance, and that the crew finds the best trim, are tested on
a sample of settings. The model's numbers are plausible, and weren't measured on a real jangada.

## What was decided where the brief is silent

- The rival, Iracema, holds the best of all the whole headings that the model tests by itself, which
  is 48°. Your own best heading appears in the race as guide lines. She tacks three times, so a
  course with a good angle and fewer tacks beats her.
- After the first chapter the wind is a steady 14 knots. Runs in the second and third chapters add
  points. The first adds none, since there you choose the boat's speed yourself.
- A heading that's tried again keeps its better run. That's the one with more progress upwind, or
  the faster one if they're level or neither gains any. Progress is compared in hundredths of a
  knot, as it's shown, and ties between headings also go to the faster boat.
- In the race, both boats are well trimmed, have their boards down, and point high enough to cancel
  their slip. A boat gets stuck at a leg that's within about 53° of the wind, which no heading holds.
- Each leg is rounded up to a whole second. Changing sides costs 10 seconds, even with the wind
  behind, and any other change of heading costs 2. A course has at most 12 turns, and changing it
  calls off a race.

## The code

In `site/src`, `rules/` has the model and its claims, `drawing/` has the pictures, and `chapters/`
has the four screens. `notebook.stet`, `plan.stet` and `regatta.stet` hold the shared state.

The page uses Stet's look, tabs, dialog, toasts, icons, data table and undo. It leaves out
widgets/shortcuts, since its only keys belong to the focused turn, and extra/zoomable, since each
drawing fits its frame and a drag there already moves an arrow or a turn.
