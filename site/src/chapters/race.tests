import test_tabs { BrowserTab, css, wait }
import ../driving {
  click_place, open_chapter, open_course, open_on_screen, races_hard, run_race, set_current,
  set_race, slide, start_race,
}
import ../reading { angles_in, boat_place, places_along, readings }
import ../rules/places { Place }
import ../rules/survey { Survey }
import ../rules/vector { toward }
import ../rules/zigzags { Scatter }

with test_tabs

test "one tack at the best angle beats two" {
  tab = open_course([(330, 200)])
  start_race(tab)
  wait(4s)

  // The first leg gains 200 m in 175 s.
  clock = tab.texts(css(".clock"))[0].cut(' ').0.to_int() else 0
  upwind = boat_place(tab, "plain").1
  expect 90 < clock < 120 and (upwind - clock * 200 / 175).abs() <= 2
  expect readings(tab)[3] == "?"

  wait(11s)
  expect readings(tab) == ["350 s", "10 s", "360 s", "371 s"]
  expect tab.texts(css(".callout")) == [
    "You win by 11 seconds! You spent 1 s less sailing, and 10 s less turning. Iracema zigzagged, starting to the left, and tacked twice. She held a heading of 48° on a track of 59°, sailing for 351 s and tacking for 20 s.",
  ]
  expect places_along(tab, ".ink-felt .trail")[..4] == [(0, 0), (-165, 100), (165, 300), (0, 400)]
}

test "her own course is a dead heat" {
  expect outcome_of([(-165, 100), (165, 300)])
    == "A dead heat! You were level in both sailing and turning."
}

test "more tacks lose" {
  // These legs take 35 + 4 × 70 + 35 seconds, with five tacks between them.
  busy = [(66, 40), (-66, 120), (66, 200), (-66, 280), (66, 360)]
  expect outcome_of(busy)
    == "Iracema wins by 29 seconds. You spent 1 s less sailing, and 30 s more turning."
}

test "both tables of legs add up to their finish times" {
  tab = open_course([(165, 100), (-165, 300)])
  run_race(tab)
  expect rows(tab) == [
    "1 48° right 59° 0 s 88 s 88 s",
    "2 48° left 59° 10 s 175 s 273 s",
    "3 48° right 59° 10 s 88 s 371 s",
    "1 48° left 59° 0 s 88 s 88 s",
    "2 48° right 59° 10 s 175 s 273 s",
    "3 48° left 59° 10 s 88 s 371 s",
  ]
  expect readings(tab) == ["351 s", "20 s", "371 s", "371 s"]
}

test "the clock stops on the slower boat's finish time, with both boats at the mark" {
  busy: List<Place> = [(66, 40), (-66, 120), (66, 200), (-66, 280), (66, 360)]
  (turns, clock) = each((busy, "400 s"), ([(330, 200)], "371 s"))
  tab = open_course(turns)
  run_race(tab)
  expect tab.texts(css(".clock")) == [clock]
  for ink in ["plain", "felt"] { expect boat_place(tab, ink) == (0, 400) }
}

test "a boat gets no further than a leg that's too close" {
  tab = open_course([(165, 100)])
  run_race(tab)
  expect tab.is_visible("You got stuck on leg 2, too close to the wind.")
  expect boat_place(tab, "plain") == (165, 100)
}

test "changing the course calls off the race, and takes down its result" {
  tab = open_course([(330, 200)])
  start_race(tab)
  wait(2s)
  click_place(tab, (-100, 380))
  expect tab.is_visible("Start the race") and tab.count(css(".clock")) == 0
  run_race(tab)
  expect tab.count(css(".result")) == 1
  tab.click("Undo")
  expect tab.count(css(".result")) == 0
}

test "a double click doesn't skip the race" {
  tab = open_chapter("The race")
  tab.double_click(css(".tools .primary"))
  expect tab.is_visible("Skip to the end")
}

test "touching a turn without moving it leaves the result up" {
  tab = open_course([(330, 200)])
  run_race(tab)
  click_place(tab, (330, 200))
  expect tab.count(css(".result")) == 1
}

test "a zigzag that's ended with a click on the mark reaches the mark" {
  expect outcome_of([(330, 200), (1, 397)])
    == "You win by 11 seconds! You spent 1 s less sailing, and 10 s less turning."
}

test "legs across the wind and down it show their tracks too" {
  tab = open_chapter("The race")
  set_race(tab, (0, 400), 0, [(-300, 150), (100, 150), (100, 0)])
  tab.click("Your legs, one by one")
  angles: List<List<Int>> = [[54, 63], [85, 90], [180, 180], [14]]
  expect tab.texts(css("tbody tr")).map(row => angles_in(row)) == angles
  expect tab.texts(css(".leg-label")).map(label => angles_in(label)) == angles
}

test "wherever the race names a heading to follow, it gives the track to draw for it" {
  best = each(42, -48, 60)
  tab = open_chapter("Speed diagram")
  slide(tab, "Heading", best)
  tab.click("The race")
  hint = angles_in(tab.texts(css(".callout"))[0])
  run_race(tab)
  story = angles_in(tab.texts(css(".callout"))[0])

  for (said, heading) in [(hint, best.abs()), (story, 48)] {
    expect said.size == 2 and said[0] == heading
    expect (F64(said[1]) - survey.velocity(survey.best_trim(heading, 100)).bearing()).abs() <= 0.5
    expect Survey().pace_along(toward(F64(said[1]), 100.0), 0) is not none
  }
}

// The result, up to the story of Iracema's race.
fn outcome_of(turns: [Place]) -> Text {
  tab = open_course(turns)
  outcome = run_race(tab).cut_text(" Iracema zigzagged").0

  // Its first sentence is the verdict, which stands out.
  verdict_size = outcome.bytes.find_where(c => c is '.' | '!') else panic("there's no sentence")
  expect tab.texts(css(".callout strong")) == [outcome[..verdict_size + 1]]
  outcome
}

test "a boat that pinches loses more in sailing than it saves in turning" {
  tab = open_course([(290, 200)])
  run_race(tab)
  expect tab.texts(css(".leg-label")) == List.filled(2, "you: heading 42° track 55° · 183 s")
  expect readings(tab) == ["366 s", "10 s", "376 s", "371 s"]
  expect tab.texts(css(".result"))[0]
    .starts_with("Iracema wins by 5 seconds. You spent 15 s more sailing, and 10 s less turning.")
}

test "her course's mirror image is level in both sailing and turning" {
  expect outcome_of([(165, 100), (-165, 300)])
    == "A dead heat! You were level in both sailing and turning."
}

test "a dead heat that isn't level says where the seconds went" {
  expect outcome_of([(294, 201)])
    == "A dead heat! You spent 10 s more sailing, and 10 s less turning."
}

test "the result says so when just the sailing is level" {
  expect outcome_of([(321, 201)])
    == "You win by 10 seconds! You were level in sailing, and spent 10 s less turning."
}

test "the result says so when just the turning is level" {
  expect outcome_of([(145, 100), (-145, 300)])
    == "Iracema wins by 16 seconds. You spent 16 s more sailing, and were level in turning."
}

test "a stuck boat's result compares no seconds" {
  expect outcome_of([(238, 200)]) == "You got stuck on leg 1, too close to the wind."
}

// The seconds that a result's words give for sailing or for turning. Fewer are negative.
fn seconds_said(said: Str, doing: Str) -> Int {
  words = said.cut_text(" {doing}").0.words().list()
  match words[words.size - 1] {
    "more" => words[words.size - 3].to_int() else panic("it isn't a number")
    "less" => -(words[words.size - 3].to_int() else panic("it isn't a number"))
    else => if said.contains("level") { 0 } else { panic("it says nothing") }
  }
}

test "for any two finishes, the differences in the words add up to the margin" (
  one: Scatter,
  other: Scatter,
) {
  model = Survey()
  mine = timetable.finish(zigzags.sailable(one).legs(model)) else panic("it can't be sailed")
  hers = timetable.finish(zigzags.sailable(other).legs(model)) else panic("it can't be sailed")
  said = where_the_seconds_went(mine.compared_to(hers))
  expect seconds_said(said, "sailing") == mine.sailing - hers.sailing
  expect seconds_said(said, "sailing") + seconds_said(said, "turning") == mine.total - hers.total
}

test "on a phone, every column of both tables shows without scrolling" {
  tab = open_course([(340, 20), (-340, 190), (340, 440)])
  tab.resize(390, 800)
  run_race(tab)
  expect rows(tab).size == 4 + 3 and tab.count(css("table")) == 2
  for cell in tab.bounding_boxes(css("th, td")) { expect cell.x + cell.width <= 390.0 }
}

// The rows of the reader's table of legs, and then of Iracema's.
fn rows(tab: BrowserTab) -> List<Text> {
  for table in ["Your legs, one by one", "Iracema’s legs"] {
    tab.click(css("summary", text: table))
  }

  tab.texts(css("tbody tr"))
}

test "with the mark to one side, a short tack and a long one beat her" {
  tab = open_chapter("The race")
  set_race(tab, (200, 400), 0, [(-230, 140)])
  expect run_race(tab)
    == "You win by 9 seconds! You spent 1 s more sailing, and 10 s less turning. Iracema zigzagged, starting to the right, and tacked twice. She held a heading of 48° on a track of 59°, sailing for 350 s and tacking for 20 s."
  expect readings(tab) == ["351 s", "10 s", "361 s", "370 s"]
  expect rows(tab) == [
    "1 48° left 59° 0 s 123 s 123 s",
    "2 48° right 59° 10 s 228 s 361 s",
    "1 48° right 59° 0 s 114 s 114 s",
    "2 48° left 59° 10 s 122 s 246 s",
    "3 48° right 59° 10 s 114 s 370 s",
  ]
  for ink in ["plain", "felt"] { expect boat_place(tab, ink) == (200, 400) }
}

test "in a current, her two tracks differ, and she starts against it" {
  (side, first, second) = each((1, "left", "right"), (-1, "right", "left"))
  tab = open_chapter("The race")
  set_race(tab, (0, 400), side * 10, [(side * -305, 255)])
  expect run_race(tab)
    == "You win by 12 seconds! You spent 2 s less sailing, and 10 s less turning. Iracema zigzagged, starting to the {first}, and tacked twice. She held a heading of 48° on tracks of 50°, 65° and 50°, sailing for 352 s and tacking for 20 s."
  expect rows(tab) == [
    "1 48° {first} 50° 0 s 223 s 223 s",
    "2 48° {second} 65° 10 s 127 s 360 s",
    "1 48° {first} 50° 0 s 112 s 112 s",
    "2 48° {second} 65° 10 s 128 s 250 s",
    "3 48° {first} 50° 10 s 112 s 372 s",
  ]
}

test "the result says whether she sailed straight or zigzagged" {
  level = "A dead heat! You were level in both sailing and turning. Iracema sailed one straight leg, and didn’t tack."
  (upwind, current, said) = each(
    (200, 0, "{level} She held a heading of 44° right on a track of 56°, sailing for 179 s."),
    (200, -10, "{level} She held a heading of 53° right on a track of 56°, sailing for 180 s."),
    (
      200,
      10,
      "You got stuck on leg 1, too close to the wind. Iracema zigzagged, starting to the right, and tacked twice. She held a heading of 48° on tracks of 65°, 50° and 65°, sailing for 176 s and tacking for 20 s.",
    ),
    (
      220,
      0,
      "Iracema wins by 2 seconds. You spent 22 s more sailing, and 20 s less turning. Iracema zigzagged, starting to the right, and tacked twice. She held a heading of 48° on a track of 59°, sailing for 193 s and tacking for 20 s.",
    ),
  )

  tab = open_chapter("The race")
  set_race(tab, (300, upwind), current, [])
  expect run_race(tab) == said
}

test "a leg that goes right with the bow to the left is a tack, and a stuck boat doesn't drift" {
  tab = open_chapter("The race")
  set_race(tab, (0, 200), 10, [(300, 120), (310, 20)])
  run_race(tab)
  expect rows(tab)[..3] == [
    "1 55° right 68° 0 s 110 s 110 s",
    "2 174° left 174° 10 s 41 s 161 s",
    "3 57° left 60° 2 s 171 s 334 s",
  ]

  set_race(tab, (300, 400), 10, [(300, 120)])
  expect run_race(tab).starts_with("You got stuck on leg 2")
  expect boat_place(tab, "plain") == (300, 120)
}

test "moving the mark calls off the race, and a click on it doesn't" {
  tab = open_course([(330, 200)])
  start_race(tab)
  click_place(tab, (6, 392))
  expect tab.is_visible("Skip to the end")
  tab.press_in("The mark", "left")
  expect tab.is_visible("Start the race") and tab.count(css(".clock")) == 0
  run_race(tab)
  tab.click("Usual race")
  expect tab.count(css(".result")) == 0 and tab.is_disabled("Usual race")
}

test "changing the current calls off the race" {
  tab = open_course([(330, 200)])
  start_race(tab)
  set_current(tab, "-0.1")
  expect tab.is_visible("Start the race") and tab.count(css(".clock")) == 0
}

fn open_hard_race(mark: Place, current: Int, turns: [Place]) -> BrowserTab {
  tab = open_chapter("The race")
  set_race(tab, mark, current, turns)
  tab.click(races_hard)
  tab
}

// The start, and the ends of her first legs, as her trail shows them.
fn her_trail(tab: BrowserTab, legs: Int) -> List<Place> {
  places_along(tab, ".ink-felt .trail")[..legs + 1]
}

test "racing hard, she's level with one tack at the best angle, and the switch calls off a race" {
  tab = open_hard_race((0, 400), 0, [(330, 200)])
  expect run_race(tab)
    == "A dead heat! You were level in both sailing and turning. Iracema zigzagged, starting to the left, and tacked once. She held a heading of 48° on a track of 59°, sailing for 350 s and tacking for 10 s."
  expect readings(tab) == ["350 s", "10 s", "360 s", "360 s"]
  expect rows(tab)[2..] == ["1 48° left 59° 0 s 175 s 175 s", "2 48° right 59° 10 s 175 s 360 s"]
  expect her_trail(tab, 2) == [(0, 0), (-330, 200), (0, 400)]

  tab.click(races_hard)
  expect tab.count(css(".result")) == 0 and tab.count(css(".clock")) == 0
  expect run_race(tab).starts_with("You win by 11 seconds!")
  expect readings(tab) == ["350 s", "10 s", "360 s", "371 s"]
}

test "the switch calls off a race that's still running" {
  tab = open_hard_race((0, 400), 0, [(330, 200)])
  for _ in 0..2 {
    tab.click("Start the race")
    expect tab.count(css(".clock")) == 1
    tab.click(races_hard)
    expect tab.is_visible("Start the race") and tab.count(css(".clock")) == 0
  }
}

test "racing hard, she beats one tack that pinches, all in the sailing" {
  tab = open_hard_race((0, 400), 0, [(300, 200)])
  expect run_race(tab).starts_with(
    "Iracema wins by 8 seconds. You spent 8 s more sailing, and were level in turning."
  )
  expect readings(tab) == ["358 s", "10 s", "368 s", "360 s"]
}

test "racing hard in a current, she has two tracks, and starts against it" {
  (side, first, second) = each((1, "left", "right"), (-1, "right", "left"))
  tab = open_hard_race((0, 400), side * 10, [(side * -305, 255)])
  expect run_race(tab)
    == "You win by 1 second! You spent 1 s less sailing, and were level in turning. Iracema zigzagged, starting to the {first}, and tacked once. She held a heading of 48° on tracks of 50° and 65°, sailing for 351 s and tacking for 10 s."
  expect readings(tab)[2..] == ["360 s", "361 s"]
  expect rows(tab)[2..]
    == ["1 48° {first} 50° 0 s 223 s 223 s", "2 48° {second} 65° 10 s 128 s 361 s"]
}

test "her table has two rows when she races hard, and three when she doesn't" {
  tab = open_hard_race((100, 300), 0, [])
  run_race(tab)
  tab.click(css("summary", text: "Iracema’s legs"))
  expect tab.texts(css("tbody tr"))
    == ["1 48° right 59° 0 s 158 s 158 s", "2 48° left 59° 10 s 105 s 273 s"]
  expect her_trail(tab, 2) == [(0, 0), (298, 180), (100, 300)]

  tab.click(races_hard)
  run_race(tab)
  tab.click(css("summary", text: "Iracema’s legs"))
  expect tab.texts(css("tbody tr")) == [
    "1 48° right 59° 0 s 79 s 79 s",
    "2 48° left 59° 10 s 105 s 194 s",
    "3 48° right 59° 10 s 79 s 283 s",
  ]
}

test "racing hard, she takes the straight leg only if it's as quick as one tack" {
  straight = "one straight leg, and didn’t tack."
  (mark, hard_story, hard_time, easy_time) = each(
    ((250, 180), "starting to the right, and tacked once.", "168 s", "171 s"),
    ((300, 200), straight, "179 s", "179 s"),
  )

  tab = open_hard_race(mark, 0, [])
  expect run_race(tab).contains(hard_story) and readings(tab)[3] == hard_time
  tab.click(races_hard)
  expect run_race(tab).contains(straight) and readings(tab)[3] == easy_time
}

test "racing hard, she stays on the chart where her longer side would run off it" {
  tab = open_hard_race((200, 400), 0, [])
  expect run_race(tab).contains("starting to the left, and tacked once.")
  expect her_trail(tab, 2) == [(0, 0), (-230, 139), (200, 400)] and readings(tab)[3] == "360 s"
  expect rows(tab)[1..] == ["1 48° left 59° 0 s 122 s 122 s", "2 48° right 59° 10 s 228 s 360 s"]
}

test "the result says why she tacked twice, if she was racing hard" {
  story = "tacked twice. She held a heading of 48° on a track of 59°, sailing for 387 s and tacking for 20 s."
  why = "One tack on her heading of 48° would have taken her out of the racing area."
  tab = open_hard_race((0, 440), 0, [(340, 220)])
  expect run_race(tab).ends_with("{story} {why}") and readings(tab)[2..] == ["398 s", "407 s"]
  tab.click(races_hard)
  expect run_race(tab).ends_with(story)
}

test "on a phone, the switch can be tapped, and is clear of the current and of the button" {
  tab = open_on_screen("The race", (390, 800), has_touch: true)
  set_current(tab, "1")
  tab.tap(races_hard)
  expect tab.is_checked(races_hard) and not tab.overflows_horizontally(css("html"))

  controls = tab.bounding_boxes(css(".setup label, .setup button"))
  expect controls.size == 3
  for control in controls {
    expect control.x >= 0.0 and control.x + control.width <= 390.0 and control.height >= 24.0
    expect controls.count(other => other.overlaps(control)) == 1
  }
}

test "a race says that it's on, and can be raced again from the start" {
  tab = open_course([(330, 200)])
  start_race(tab)
  expect tab.texts(css(".callout")) == ["You’re racing!"]
  tab.click("Skip to the end")
  expect tab.texts(css(".tools .primary")) == ["Race again"] and readings(tab)[3] == "371 s"

  tab.click("Race again")
  expect tab.texts(css(".clock")) == ["0 s"] and readings(tab)[3] == "?"
  expect boat_place(tab, "plain") == (0, 0) and boat_place(tab, "felt") == (0, 0)
  wait(15s)
  expect tab.texts(css(".callout strong")) == ["You win by 11 seconds!"]
}

test "with no turns, the page says that the reader is stuck while Iracema sails" {
  tab = open_course([])
  start_race(tab)
  wait(2s)
  expect tab.texts(css(".callout")) == ["Your sail is flapping, and you’re stuck."]
  expect boat_place(tab, "plain") == (0, 0) and boat_place(tab, "felt").1 > 0
}

test "a race goes on while another chapter is open" {
  tab = open_course([(330, 200)])
  start_race(tab)
  tab.click("The felt wind")
  wait(16s)
  tab.click("The race")
  expect tab.texts(css(".clock")) == ["371 s"]
  expect tab.texts(css(".callout strong")) == ["You win by 11 seconds!"]
}
