import test_tabs { css, wait }
import ../driving {
  open_chapter, open_course, open_hard_race, races_hard, run_race, set_race, slide, start_race,
}
import ../reading { angles_in, boat_place, readings }
import ../rules/places { Place }
import ../rules/survey { Survey }
import ../rules/vector { toward }
import ../rules/zigzags { Scatter }

with test_tabs

test "wherever the race names a heading to follow, it gives the track to draw for it" {
  best = each(42, -48, 60)
  tab = open_chapter("Speed diagram")
  slide(tab, "Heading", best)
  tab.click("The race")
  hint = angles_in(tab.texts(css(".callout"))[0])
  run_race(tab)
  story = angles_in(tab.texts(css(".callout"))[0])

  for (said, heading) in [(hint, best.abs()), (story, 48)] {
    expect said.size == 2 and said[0] == heading
    expect (F64(said[1]) - survey.velocity(survey.best_trim(heading, 100)).bearing()).abs() <= 0.5
    expect Survey().pace_along(toward(F64(said[1]), 100.0), 0) is not none
  }
}

test "with no turns, the page says that the reader is stuck while Iracema sails" {
  tab = open_course([])
  start_race(tab)
  wait(2s)
  expect tab.texts(css(".callout")) == ["Your sail is flapping, and you’re stuck."]
  expect boat_place(tab, "plain") == (0, 0) and boat_place(tab, "felt").1 > 0
}

// The result, up to the story of Iracema's race.
fn outcome_of(turns: [Place]) -> Text {
  tab = open_course(turns)
  outcome = run_race(tab).cut_text(" Iracema zigzagged").0

  // Its first sentence is the verdict, which stands out.
  verdict_size = outcome.bytes.find_where(c => c is '.' | '!') else panic("there's no sentence")
  expect tab.texts(css(".callout strong")) == [outcome[..verdict_size + 1]]
  outcome
}

test "her own course is a dead heat" {
  expect outcome_of([(-165, 100), (165, 300)])
    == "A dead heat! You were level in both sailing and turning."
}

test "more tacks lose" {
  // These legs take 35 + 4 × 70 + 35 seconds, with five tacks between them.
  busy = [(66, 40), (-66, 120), (66, 200), (-66, 280), (66, 360)]
  expect outcome_of(busy)
    == "Iracema wins by 29 seconds. You spent 1 s less sailing, and 30 s more turning."
}

test "a zigzag that's ended with a click on the mark reaches the mark" {
  expect outcome_of([(330, 200), (1, 397)])
    == "You win by 11 seconds! You spent 1 s less sailing, and 10 s less turning."
}

test "her course's mirror image is level in both sailing and turning" {
  expect outcome_of([(165, 100), (-165, 300)])
    == "A dead heat! You were level in both sailing and turning."
}

test "a dead heat that isn't level says where the seconds went" {
  expect outcome_of([(294, 201)])
    == "A dead heat! You spent 10 s more sailing, and 10 s less turning."
}

test "the result says so when just the sailing is level" {
  expect outcome_of([(321, 201)])
    == "You win by 10 seconds! You were level in sailing, and spent 10 s less turning."
}

test "the result says so when just the turning is level" {
  expect outcome_of([(145, 100), (-145, 300)])
    == "Iracema wins by 16 seconds. You spent 16 s more sailing, and were level in turning."
}

test "a stuck boat's result compares no seconds" {
  expect outcome_of([(238, 200)]) == "You got stuck on leg 1, too close to the wind."
}

// The seconds that a result's words give for sailing or for turning. Fewer are negative.
fn seconds_said(said: Str, doing: Str) -> Int {
  words = said.cut_text(" {doing}").0.words().list()
  match words[words.size - 1] {
    "more" => words[words.size - 3].to_int() else panic("it isn't a number")
    "less" => -(words[words.size - 3].to_int() else panic("it isn't a number"))
    else => if said.contains("level") { 0 } else { panic("it says nothing") }
  }
}

test "for any two finishes, the differences in the words add up to the margin" (
  one: Scatter,
  other: Scatter,
) {
  model = Survey()
  mine = timetable.finish(zigzags.sailable(one).legs(model)) else panic("it can't be sailed")
  hers = timetable.finish(zigzags.sailable(other).legs(model)) else panic("it can't be sailed")
  said = where_the_seconds_went(mine.compared_to(hers))
  expect seconds_said(said, "sailing") == mine.sailing - hers.sailing
  expect seconds_said(said, "sailing") + seconds_said(said, "turning") == mine.total - hers.total
}

test "the result says whether she sailed straight or zigzagged" {
  level = "A dead heat! You were level in both sailing and turning. Iracema sailed one straight leg, and didn’t tack."
  (upwind, current, said) = each(
    (200, 0, "{level} She held a heading of 44° right on a track of 56°, sailing for 179 s."),
    (200, -10, "{level} She held a heading of 53° right on a track of 56°, sailing for 180 s."),
    (
      200,
      10,
      "You got stuck on leg 1, too close to the wind. Iracema zigzagged, starting to the right, and tacked twice. She held a heading of 48° on tracks of 65°, 50° and 65°, sailing for 176 s and tacking for 20 s.",
    ),
    (
      220,
      0,
      "Iracema wins by 2 seconds. You spent 22 s more sailing, and 20 s less turning. Iracema zigzagged, starting to the right, and tacked twice. She held a heading of 48° on a track of 59°, sailing for 193 s and tacking for 20 s.",
    ),
  )

  tab = open_chapter("The race")
  set_race(tab, (300, upwind), current, [])
  expect run_race(tab) == said
}

test "the result says why she tacked twice, if she was racing hard" {
  story = "tacked twice. She held a heading of 48° on a track of 59°, sailing for 387 s and tacking for 20 s."
  why = "One tack on her heading of 48° would have taken her out of the racing area."
  tab = open_hard_race((0, 440), 0, [(340, 220)])
  expect run_race(tab).ends_with("{story} {why}") and readings(tab)[2..] == ["398 s", "407 s"]
  tab.click(races_hard)
  expect run_race(tab).ends_with(story)
}
