// The room that there is for a slip above one base.
//
// A slip in a weak layer has to be deep and large enough to count, and yet stay out of what's
// below. Few pairs of ends may leave room for that, and the weakest is often one that only just
// does. This module finds those by geometry alone, and solves no circle.
part room_widening

import ./arc { Arc, Bend, bend_allowed, deepest, flattest }
import ./bends
import ./outline { Outline }
import ./pair { Pair, Reaches }
import ./section { Section }
import ./trial { Trial, ends }

// A base that circles are to stay above, and the most that they may bend.
pub data Floor {
  section: read Section,
  reaches: Reaches,
  base: read Outline,
  max_bend: Bend = deepest,
}

// The deepest circle between a pair of ends that stays above a floor.
//
// Its adequacy is one number for all that a circle needs in order to count, so that any two rooms
// can be compared. It counts at 1 or more, and below that the number tells how near it comes. It's
// the least of these:
// - Its bend, over that of the flattest arc.
// - Its area over min-area, if there is one.
// - Its depth over min-depth.
// - If it leaves the ground, 1 less the widest gap over min-depth.
//
// It's `no_room` if there's no such circle: the ends are too close, or the base rises through the
// straight line between them.
pub data Room { pair: Pair, bend: F64, adequacy: F64 }

// This is below every other adequacy, so it needs no case of its own when rooms are compared.
const no_room = -F64.infinity()

pub fn Floor.room(self, pair: Pair) -> Room {
  nothing = Room { pair, bend: 0.0, adequacy: no_room }
  (from, to) = ends(@section, pair) else return nothing
  bend = min(bend_allowed(from, to, @base, 0.0), @max_bend)
  if bend <= 0.0 { return nothing }

  arc = Arc(from, to, bend.clamp(flattest, deepest))
  by_size = lowered_for_size(bend / flattest, @section, arc)
  Room { pair, bend, adequacy: lowered_for_gaps(by_size, @section, pair, arc) }
}

fn lowered_for_size(adequacy: F64, section: Section, arc: Arc) -> F64 {
  (surface, settings) = (section.ground.outline, section.settings)
  var lowest = adequacy, mean_depth = 0.0
  if settings.min_area is some(least) {
    area = arc.area_below(surface)
    lowest = min(lowest, area / least)
    mean_depth = area / (arc.right.x - arc.left.x)
  }

  // The greatest depth is slow to find, and it's at least the mean.
  if mean_depth < lowest * settings.min_depth {
    lowest = min(lowest, arc.depth_below(surface) / settings.min_depth)
  }

  lowest
}

fn lowered_for_gaps(adequacy: F64, section: Section, pair: Pair, arc: Arc) -> F64 {
  var lowest = adequacy
  (first, beyond) = section.ground.vertices_between(pair.left, pair.right)
  for i in first..beyond {
    corner = section.ground.outline.point(i)
    if arc.passes_above(corner) {
      gap = arc.centre.distance_to(corner) - arc.radius
      lowest = min(lowest, 1.0 - gap / section.settings.min_depth)
    }
  }

  lowest
}

// A cramped room's circle doesn't count. One that clears the base is the deepest arc.
type Fit = cramped | touches_base | clears_base

fn Room.fit(self) -> Fit {
  if @adequacy < 1.0 { :cramped } else if @bend < deepest { :touches_base } else { :clears_base }
}

fn Room.trial(self) -> Trial { Trial { pair: @pair, bend: @bend.clamp(flattest, deepest) } }

// This many leave a millionth of the way between two rooms.
const brink_halvings = 20

// If two rooms don't fit in the same way, a circle between them is at two limits at once. It may
// touch the base and only just count, or be the deepest arc and do either.
fn Floor.brink(self, one: Room, other: Room) -> Trial? {
  if one.fit() == other.fit() { return none }

  var inside = one, outside = other
  if one.fit() == :cramped or other.fit() == :touches_base { swap(edit inside, edit outside) }
  for _ in 0..brink_halvings {
    middle = @room(inside.pair.middle(outside.pair))
    if middle.fit() == inside.fit() { inside = middle } else { outside = middle }
  }

  inside.trial()
}

// The circles at two limits at once, wherever a line of them crosses a ring of pairs.
pub fn Floor.brinks_on(self, ring: [Pair]) -> List<Trial> {
  rooms = ring.map(pair => @room(pair))
  var found = List<Trial>()
  for i, room in rooms {
    found.push(@brink(room, rooms[(i + 1) % rooms.size]) else continue)
  }

  found
}

// The rooms on each side of one in a grid, with one of its ends at the station before or after.
data Sides { before: Room?, after: Room? }

// Those for the left end, and then those for the right.
fn sides_at(rooms: [List<Room>], row: Int, column: Int) -> [Sides; 2] {
  [
    Sides { before: rooms.get(row - 1)?.get(column), after: rooms.get(row + 1)?.get(column) },
    Sides { before: rooms[row].get(column - 1), after: rooms[row].get(column + 1) },
  ]
}

fn Floor.brinks_beside(self, own: Room, around: [Sides]) -> List<Trial> {
  var found = List<Trial>()
  for sides in around {
    for side in [sides.before, sides.after] {
      found.push(@brink(own, side else continue) else continue)
    }
  }

  found
}

// The circles to try at one cell of a grid of rooms. If it's cramped, they're the nearest that
// count.
pub fn Floor.trials_at(self, rooms: [List<Room>], row: Int, column: Int) -> List<Trial> {
  own = rooms[row][column]
  match own.fit() {
    :touches_base => [own.trial()]
    :clears_base => []  // The main grid has the deepest arcs.
    :cramped => {
      around = sides_at(rooms, row, column)
      @brinks_beside(own, around) + @widened(own, around)
    }
  }
}
