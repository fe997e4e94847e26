// Where the chart's keys and names go, so that they can be read wherever the mark is. Each gets the
// room that it needs on a phone, where words are largest against the chart.
import ../rules/vector { Vector }

pub data Area { left: F64, right: F64, top: F64, bottom: F64 }

pub const sea = Area { left: -356.0, right: 356.0, top: -486.0, bottom: 66.0 }

// Each key has its own corner, and goes under the other one when the mark needs that.
const wind_corner = Area { left: -345.0, right: -195.0, top: -476.0, bottom: -420.0 }
const clock_corner = Area { left: 225.0, right: 340.0, top: -474.0, bottom: -430.0 }
const under_the_clock = Area { left: 200.0, right: 350.0, top: -426.0, bottom: -370.0 }
const under_the_wind = Area { left: -345.0, right: -230.0, top: -414.0, bottom: -370.0 }

const line_height = 30.0
const mark_name_width = 108.0
const rival_name_width = 100.0
const your_name_width = 50.0

// A name keeps this far from the middle of its boat.
const hull = 32.0

// How far below the middle of its boat a name may go, with the best places first.
const rows = List.filled_by(25, i => 144.0 - 8.0 * F64(i)).sorted_by(y => (y - 16.0).abs())

pub fn Area.around(point: Vector, x: F64, y: F64) -> Area {
  Area { left: point.x - x, right: point.x + x, top: point.y - y, bottom: point.y + y }
}

pub fn Area.overlaps(self, other: Area) -> Bool {
  @left < other.right and other.left < @right and @top < other.bottom and other.top < @bottom
}

// One line of words, which runs to the left or the right from a point.
pub data Name { at: Vector, runs_left: Bool, width: F64 }

fn Name.area(self) -> Area {
  middle = @at + Vector { x: if @runs_left { -@width / 2.0 } else { @width / 2.0 } }
  Area.around(middle, @width / 2.0, line_height / 2.0)
}

fn Name.count_covered(self, areas: [Area]) -> Int { areas.count(area => area.overlaps(@area())) }

pub data Layout { wind_key: Area, clock: Area, mark: Name, you: Name, rival: Name? }

pub fn Layout.areas(self) -> List<Area> {
  var areas: List<Area> = [@wind_key, @clock, @mark.area(), @you.area()]
  if @rival is some(name) { areas.push(name.area()) }
  areas
}

// The rival isn't on the chart until the race starts.
pub fn arrange(mark: Vector, your_boat: Vector, rival_boat: Vector?) -> Layout {
  // This is as tall as the flag and the name beside it.
  buoy = Area.around(mark, 42.0, 42.0)
  wind_key = if buoy.overlaps(wind_corner) { under_the_clock } else { wind_corner }
  clock = if buoy.overlaps(clock_corner) { under_the_wind } else { clock_corner }
  var taken: List<Area> = [wind_key, clock]

  beside_the_flag = [
    Name { at: mark + Vector { x: -14.0, y: -26.0 }, runs_left: true, width: mark_name_width },
    Name { at: mark + Vector { x: 26.0, y: -26.0 }, runs_left: false, width: mark_name_width },
  ]

  mark_name = take_room(edit taken, beside_the_flag, [])

  // The two names keep to the far sides of their boats, where there's room.
  other_boat = rival_boat else your_boat
  hulls = [your_boat, other_boat].map(boat => Area.around(boat, hull - 2.0, hull - 2.0))
  you_are_left = your_boat.x < other_boat.x
  var rival: Name? = none
  if rival_boat is some(boat) {
    rival = take_room(edit taken, places_by(boat, rival_name_width, not you_are_left), hulls)
  }

  you = take_room(edit taken, places_by(your_boat, your_name_width, you_are_left), hulls)
  Layout { wind_key, clock, mark: mark_name, you, rival }
}

fn places_by(boat: Vector, width: F64, prefers_left: Bool) -> List<Name> {
  var places = List<Name>()
  for y in rows {
    for runs_left in [prefers_left, not prefers_left] {
      at = boat + Vector { x: if runs_left { -hull } else { hull }, y }
      places.push(Name { at, runs_left, width })
    }
  }

  places
}

// Takes the first of the places on the sea that cover the fewest words, and then the fewest boats.
fn take_room(edit taken: List<Area>, places: [Name], hulls: [Area]) -> Name {
  name = places
      .filter(place => is_on_the_sea(place.area()))
      .min_by(place => (place.count_covered(taken), place.count_covered(hulls)))
    else panic("a name is wider than half of the bay")
  taken.push(name.area())
  name
}

fn is_on_the_sea(area: Area) -> Bool {
  sea.left <= area.left
    and area.right <= sea.right
    and sea.top <= area.top
    and area.bottom <= sea.bottom
}

pub view NameTag(name: Name, text: Str) {
  <text x={name.at.x} y={name.at.y} text-anchor={if name.runs_left { "end" } else { "start" }}>
    {text}
  </text>
}
