import ../rules/boat { Setting }
import ../rules/notes

// Whether the second heading is the next one clockwise from the first, and at most 30° from it.
// The line doesn't cross the stern unless there's a run at 180°.
fn are_neighbors(left: Int, right: Int, all: [Int]) -> Bool {
  gap = (right - left).floor_mod(360)
  crosses_stern = 0 < left < 180 and -180 < right < 0
  0 < gap <= 30
    and not crosses_stern
    and not all.any(other => 0 < (other - left).floor_mod(360) < gap)
}

test "on any diagram, a line joins just the neighbors that both go ahead" (tried: List<Setting>) {
  book = notes.logbook_of(tried)
  (trials, lines) = (book.by_heading(), joins(book))
  headings = trials.map(trial => Int(trial.setting.heading))
  for left in trials {
    for right in trials {
      is_joined = are_neighbors(left.setting.heading, right.setting.heading, headings)
        and min(left.headway, right.headway) >= 0
      expect lines.count(line => line == (left, right)) == if is_joined { 1 } else { 0 }
    }
  }
}
