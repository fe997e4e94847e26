// The words beside each leg of the course, and where on the chart there's room for them.
import ../rules/timetable { Leg }
import ../rules/vector { Vector, toward }
import ./arrows { Ink }
import ./layout { Area, Layout, sea }

const shortest_labeled_leg = 110.0
const gap = 8.0

// The room that words need on a phone, where they're largest against the chart.
const letter_width = 12.5
const label_height = 56.0

// This has the mark's name, and those of the boats that have finished, unless they've had to move.
fn around_the_mark(mark: Vector) -> Area { Area.around(mark + Vector { y: -5.0 }, 140.0, 37.0) }

fn boat_and_name(at: Vector) -> Area { Area.around(at, 82.0, 50.0) }

// The words line up on the side of their area that's toward the leg.
data Placed { leg: Leg, lines: (Text, Text), area: Area, is_left_of_leg: Bool }

pub fn lines_of(leg: Leg) -> (Text, Text) {
  seconds = leg.seconds else return ("too close", "track {leg.track()}°")
  ("heading {leg.heading.abs()}°", "track {leg.track()}° · {seconds} s")
}

// Once the rival's trail is on the chart, a label may lie across it, so it says whose it is.
fn signed_lines_of(leg: Leg, words: Layout) -> (Text, Text) {
  (first, second) = lines_of(leg)
  (if words.rival is none { first } else { "you: {first}" }, second)
}

fn length_of(leg: Leg) -> F64 { (leg.to - leg.from).length() }

fn along(leg: Leg, share: F64) -> Vector { leg.from + (leg.to - leg.from) * share }

// The places beside a leg, from its middle outward, and with those below it first.
fn places_for(leg: Leg, lines: (Text, Text), distance: F64) -> List<Placed> {
  width = letter_width * F64(max(lines.0.char_count(), lines.1.char_count()))
  below = toward((leg.to - leg.from).bearing() + 90.0, if leg.heading < 0 { -1.0 } else { 1.0 })

  var places = List<Placed>()
  for share in [0.5, 0.4, 0.6, 0.3, 0.7, 0.2, 0.8, 0.1, 0.9] {
    for away in [below, below * -1.0] {
      corner = along(leg, share) + away * distance
      left =
        (if away.x < 0.0 { corner.x - width } else { corner.x }).clamp(sea.left, sea.right - width)
      top = (if away.y < 0.0 { corner.y - label_height } else { corner.y }).clamp(
        sea.top,
        sea.bottom - label_height,
      )
      area = Area { left, right: left + width, top, bottom: top + label_height }
      places.push(Placed { leg, lines, area, is_left_of_leg: away.x < 0.0 })
    }
  }

  places
}

// A label covers no other words, no turn and no boat, and as little of the course as it can. A leg
// that's too short or too crowded for one is left to the table.
fn place_labels(legs: [Leg], words: Layout) -> List<Placed> {
  // The boat waits at the start, and ends at the mark or at the first leg that's too close.
  var taken = words.areas() + [around_the_mark(legs[legs.size - 1].to), boat_and_name(Vector {})]
  if legs.first_where(leg => leg.seconds is none) is some(blocked) {
    taken.push(boat_and_name(blocked.from))
  }

  for leg in legs { taken.push(Area.around(leg.to, 14.0, 14.0)) }
  route =
    legs.flat_map(leg => List.filled_by(20, i => Area.around(along(leg, F64(i) / 20.0), 2.0, 2.0)))

  // Shorter legs have less to choose from, so they go first.
  var labels = Map<Int, Placed>()
  positions = List.filled_by(legs.size, i => i)
  for i in positions.sorted_by(i => length_of(legs[i])) {
    if length_of(legs[i]) < shortest_labeled_leg { continue }
    for distance in [gap, 40.0, 80.0] {
      free = places_for(legs[i], signed_lines_of(legs[i], words), distance)
        .filter(place => not taken.any(other => other.overlaps(place.area)))
      best = free.min_by(place => route.count(piece => piece.overlaps(place.area))) else continue
      taken.push(Area { ..best.area, left: best.area.left - gap, right: best.area.right + gap })
      labels[i] = best
      break
    }
  }

  positions.filter_map(i => labels.get(i))
}

pub view LegLabels(legs: List<Leg>, words: Layout) {
  for i, label in place_labels(legs, words) key i {
    (first, second) = label.lines
    ink = if label.leg.seconds is none { Ink.slip } else { Ink.plain }
    x = if label.is_left_of_leg { label.area.right } else { label.area.left }
    <text
      class="leg-label ink-{ink.name}"
      y={label.area.top + label_height / 2.0}
      text-anchor={if label.is_left_of_leg { "end" } else { "start" }}
    >
      <tspan x={x} dy="-0.55em">"{first} "</tspan>
      <tspan x={x} dy="1.1em">{second}</tspan>
    </text>
  }
}
