import test_tabs { BrowserTab, css }
import ./driving {
  click_place, drag_place, hold_place, move_to_place, open_chapter, open_course, open_on_screen,
  races_hard, run_race, scroll_to, set_current, set_race, swipe,
}
import ./reading { place_of, readings, scrolled, slider, turn_places }
import ./rules/places { Place }

with test_tabs

type Edit = click | drag | add | nudge | delete | remove | clear | undo

fn make(tab: BrowserTab, change: Edit) {
  match change {
    :click => click_place(tab, (300, 200))
    :drag => drag_place(tab, (200, 100), (250, 120))
    :add => tab.click("Add turn")
    :nudge => tab.press_in("Turn 1", "left")
    :delete => tab.press_in("Turn 1", "delete")
    :remove => tab.click("Remove turn")
    :clear => tab.click("Clear")
    :undo => tab.click("Undo")
  }
}

fn open_with_two_turns() -> BrowserTab {
  tab = open_chapter("The race")
  for _ in 0..2 { tab.click("Add turn") }
  tab
}

test "every kind of change to the course lasts through a reload" {
  set_time_limit(120s)
  tab = open_with_two_turns()
  before = turn_places(tab)
  make(tab, Edit.all[each(0..Edit.all.size)])
  after = turn_places(tab)
  tab.reload()
  tab.click("The race")
  expect after != before and turn_places(tab) == after
}

test "a course is still there after a reload" {
  tab = open_course([(330, 200)])
  tab.reload()
  tab.click("The race")
  expect readings(tab)[2] == "360 s"
}

test "two tabs draw the same course, and neither can undo the other's work" {
  one = open_with_two_turns()
  other = open_chapter("The race")
  expect turn_places(other) == turn_places(one)
  make(other, :delete)
  expect turn_places(one) == [(-200, 300)]
  expect one.is_disabled("Undo") and one.is_disabled("Remove turn")
}

test "a drag stops if another tab changes the course" {
  tab = open_with_two_turns()
  hold_place(tab, (-200, 300))
  tab.store(:local, "jangada-course", `{"turns":[{"across":330,"upwind":200}]}`)
  move_to_place(tab, (-100, 300))
  tab.pointer_up()
  expect turn_places(tab) == [(330, 200)]
}

test "a drag of the mark stops if another tab changes the race" {
  tab = open_chapter("The race")
  hold_place(tab, (0, 400))
  move_to_place(tab, (50, 400))
  set_race(tab, (-200, 300), 0, [])
  move_to_place(tab, (100, 400))
  tab.pointer_up()
  expect place_of(tab, ".mark") == (-200, 300) and tab.is_disabled("Undo")
}

test "a saved mark or current that couldn't have been set is set aside" {
  tab = open_chapter("The race")
  tab.store(:local, "jangada-course", each(`{"mark":{"across":0,"upwind":0}}`, `{"current":11}`))
  expect place_of(tab, ".mark") == (0, 400) and tab.is_disabled("Usual race")
}

test "a course can be drawn when nothing can be saved" {
  tab = open_chapter("The race")
  tab.set_storage_full(true)
  for change in [Edit.add, :add, :clear, :undo] { make(tab, change) }
  expect turn_places(tab) == [(200, 100), (-200, 300)]
}

test "a saved course that leaves the bay is set aside" {
  tab = open_chapter("The race")
  tab.store(:local, "jangada-course", `{"turns":[{"across":999,"upwind":200}]}`)
  make(tab, :add)
  expect turn_places(tab) == [(200, 100)]
}

test "a turn that's still held when the chapter changes is kept" {
  tab = open_chapter("The race")
  hold_place(tab, (170, 100))
  tab.press_in("The race", "left")
  tab.pointer_up()
  tab.click("The race")
  expect not tab.is_disabled("Undo")
  expect turn_places(open_chapter("The race")) == [(170, 100)]
}

// Where the mark is, and what the slider says of the current.
fn race(tab: BrowserTab) -> (Place, Text) {
  (place_of(tab, ".mark"), tab.texts(css(".slider b"))[0])
}

test "an old course opens in the usual race, and a new race is kept, restored and undone" {
  tab = open_chapter("The race")
  tab.store(:local, "jangada-course", `{"turns":[{"across":330,"upwind":200}]}`)
  tab.reload()
  tab.click("The race")
  run_race(tab)
  expect race(tab) == ((0, 400), "none") and readings(tab)[2..] == ["360 s", "371 s"]

  drag_place(tab, (0, 400), (200, 400))
  set_current(tab, "-0.5")
  tab.reload()
  tab.click("The race")
  expect race(tab) == ((200, 400), "0.5 kn to the left") and turn_places(tab) == [(330, 200)]
  expect race(open_chapter("The race")) == race(tab)

  tab.click("Usual race")
  expect race(tab) == ((0, 400), "none") and readings(tab)[2] == "360 s"
  tab.click("Undo")
  expect race(tab) == ((200, 400), "0.5 kn to the left") and turn_places(tab) == [(330, 200)]
  tab.click("Clear")
  expect race(tab) == ((200, 400), "0.5 kn to the left") and turn_places(tab) == []
}

// Presses on the current's slider and moves along it, by shares of its length, without letting go.
fn hold_slider(tab: BrowserTab, shares: [F64]) {
  track = tab.bounding_box(slider("Current"))
  for i, share in shares {
    tab.point_at(slider("Current"), track.width * share, track.height / 2.0)
    if i == 0 { tab.pointer_down() }
  }
}

test "a whole drag of the current is one step to undo, and one that comes back is none" {
  tab = open_chapter("The race")
  hold_slider(tab, [0.5, 0.3, 0.5])
  tab.pointer_up()
  expect tab.is_disabled("Undo")
  hold_slider(tab, [0.5, 0.3, 0.7, 0.99])
  expect tab.texts(css(".current")) == ["current 1.0 kn"]
  tab.pointer_up()
  tab.press("left")
  expect race(tab).1 == "0.9 kn to the right"
  for _ in 0..2 { tab.click("Undo") }
  expect race(tab).1 == "none" and tab.is_disabled("Undo")
}

// Where a share of the current's slider is in the window, from its left end.
fn along_the_current(tab: BrowserTab, share: F64) -> Vector {
  track = tab.bounding_box(slider("Current"))
  Vector { x: track.x + track.width * share, y: track.y + track.height / 2.0 }
}

// What the slider says of the current, and what it says in a new tab, which has only what's saved.
fn shown_and_saved(tab: BrowserTab) -> List<Text> {
  [race(tab).1, race(open_chapter("The race")).1]
}

test "on a phone, a tap or a slide sets the current and saves it, and a swipe up doesn't" {
  set_time_limit(120s)
  tab = open_on_screen("The race", (390, 844), has_touch: true)
  set_race(tab, (0, 400), 0, [(330, 200)])
  scroll_to(tab, 400.0)
  swipe(tab, along_the_current(tab, 0.99), along_the_current(tab, 0.99))
  expect shown_and_saved(tab) == ["1.0 kn to the right", "1.0 kn to the right"]
  tab.click("Undo")
  expect race(tab).1 == "none" and tab.is_disabled("Undo")

  swipe(tab, along_the_current(tab, 0.5), along_the_current(tab, 0.01))
  expect shown_and_saved(tab) == ["1.0 kn to the left", "1.0 kn to the left"]
  (from, before) = (along_the_current(tab, 0.75), scrolled(tab))
  swipe(tab, from, from + Vector { y: -100.0 })
  expect shown_and_saved(tab) == ["1.0 kn to the left", "1.0 kn to the left"]
  expect scrolled(tab) > before
}

test "a current that's still held when the chapter changes is kept" {
  tab = open_chapter("The race")
  hold_slider(tab, [0.5, 0.01])
  tab.press_in("The race", "left")
  tab.pointer_up()
  expect race(open_chapter("The race")).1 == "1.0 kn to the left"
}

test "a mark that's still held when the chapter changes is kept" {
  tab = open_chapter("The race")
  hold_place(tab, (0, 400))
  move_to_place(tab, (-120, 300))
  tab.press_in("The race", "left")
  tab.pointer_up()
  expect race(open_chapter("The race")).0 == (-120, 300)
}

test "an old course opens with the switch off, and the switch is kept, turned off and undone" {
  tab = open_chapter("The race")
  old_course =
    `{"turns":[{"across":-200,"upwind":120}],"mark":{"across":100,"upwind":300},"current":0}`
  tab.store(:local, "jangada-course", old_course)
  tab.reload()
  tab.click("The race")
  expect not tab.is_checked(races_hard) and readings(tab)[2] == "273 s"

  tab.click(races_hard)
  tab.reload()
  tab.click("The race")
  expect tab.is_checked(races_hard) and readings(tab)[2] == "273 s"

  tab.click("Clear")
  expect tab.is_checked(races_hard) and turn_places(tab) == []
  tab.click("Usual race")
  expect not tab.is_checked(races_hard) and race(tab).0 == (0, 400)
  tab.click("Undo")
  expect tab.is_checked(races_hard) and race(tab).0 == (100, 300)
}

test "the switch is off at first, makes the race unusual by itself, and is one step to undo" {
  tab = open_chapter("The race")
  expect not tab.is_checked(races_hard) and tab.is_disabled("Usual race")
  tab.click(races_hard)
  expect tab.is_checked(races_hard) and not tab.is_disabled("Usual race")
  tab.click("Undo")
  expect not tab.is_checked(races_hard) and tab.is_disabled("Undo")
}

test "no change to the turns, the mark or the current turns the switch off" {
  tab = open_with_two_turns()
  tab.click(races_hard)
  tab.press_in("The mark", "left")
  drag_place(tab, (-5, 400), (50, 400))
  set_current(tab, "0.5")
  for change in [Edit.click, :drag, :add, :nudge, :delete, :clear] { make(tab, change) }
  expect tab.is_checked(races_hard) and race(tab) == ((50, 400), "0.5 kn to the right")
}

test "two tabs share the switch, and one calls off the other's race with it" {
  (one, other) = (open_with_two_turns(), open_chapter("The race"))
  run_race(one)
  other.click(races_hard)
  expect one.is_checked(races_hard) and one.count(css(".result")) == 0 and one.is_disabled("Undo")
  one.click(races_hard)
  expect not other.is_checked(races_hard) and turn_places(other) == [(200, 100), (-200, 300)]
}

test "a key that works the switch in the middle of a drag keeps both, as two steps" {
  tab = open_chapter("The race")
  hold_place(tab, (170, 100))
  tab.press_in(races_hard, "space")
  tab.pointer_up()
  expect tab.is_checked(races_hard) and turn_places(tab) == [(170, 100)]
  tab.click("Undo")
  expect not tab.is_checked(races_hard) and turn_places(tab) == [(170, 100)]
}
