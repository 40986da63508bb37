// The room that there is for a slip above one base.
//
// A slip in a weak layer has to be deep and large enough to count, and yet stay out of what's
// below. Few pairs of ends may leave room for that, and the weakest is often one that only just
// does. This module finds those by geometry alone, and solves no circle.
import ./arc { Arc, Bend, bend_allowed, deepest, flattest }
import ./bends
import ./outline { Outline }
import ./pair { Pair, Reaches }
import ./section { Section }
import ./trial { Trial, ends }

// The deepest circle between a pair of ends that stays above the base. It counts if its size is 1
// or more. Below that, the size tells how near it comes.
pub data Room { pair: Pair, bend: F64, size: F64 }

const no_room = -F64.infinity()
const widest_step = 0.125

type Fit = cramped | touches_base | clears_base

fn Room.fit(self) -> Fit {
  if @size < 1.0 { :cramped } else if @bend < deepest { :touches_base } else { :clears_base }
}

// Under level ground, many rooms differ only by rounding.
fn Room.exceeds(self, other: Room) -> Bool { @size > other.size + 1e-6 }

fn Room.trial(self) -> Trial { Trial { pair: @pair, bend: @bend.clamp(flattest, deepest) } }

// A base that circles are to stay above, and the most that they may bend.
pub data Floor {
  section: read Section,
  reaches: Reaches,
  base: read Outline,
  max_bend: Bend = deepest,
}

pub fn Floor.room(self, pair: Pair) -> Room {
  (ground, settings) = (@section.ground, @section.settings)
  nothing = Room { pair, bend: 0.0, size: no_room }
  (from, to) = ends(@section, pair) else return nothing
  bend = min(bend_allowed(from, to, @base, 0.0), @max_bend)
  if bend <= 0.0 { return nothing }

  arc = Arc(from, to, bend.clamp(flattest, deepest))
  var size = bend / flattest, mean_depth = 0.0
  if settings.min_area is some(least) {
    area = arc.area_below(ground.outline)
    size = min(size, area / least)
    mean_depth = area / (to.x - from.x)
  }

  // The greatest depth is slow to find, and it's at least the mean.
  if mean_depth < size * settings.min_depth {
    size = min(size, arc.depth_below(ground.outline) / settings.min_depth)
  }

  // It doesn't count if it leaves the ground either.
  (first, beyond) = ground.vertices_between(pair.left, pair.right)
  for i in first..beyond {
    corner = ground.outline.point(i)
    if arc.passes_above(corner) {
      size = min(size, 1.0 - (arc.centre.distance_to(corner) - arc.radius) / settings.min_depth)
    }
  }

  Room { pair, bend, size }
}

// If two rooms don't fit in the same way, a circle between them is at two limits at once. It may
// touch the base and only just count, or be the deepest arc and do either.
fn Floor.brink(self, one: Room, other: Room) -> Trial? {
  if one.fit() == other.fit() { return none }

  var inside = one, outside = other
  if one.fit() == :cramped or other.fit() == :touches_base { swap(edit inside, edit outside) }
  for _ in 0..20 {
    middle = @room(inside.pair.middle(outside.pair))
    if middle.fit() == inside.fit() { inside = middle } else { outside = middle }
  }

  inside.trial()
}

// The circles at two limits at once, wherever a line of them crosses a ring of pairs.
pub fn Floor.brinks_on(self, ring: [Pair]) -> List<Trial> {
  rooms = ring.map(pair => @room(pair))
  var found = List<Trial>()
  for i, room in rooms {
    found.push(@brink(room, rooms[(i + 1) % rooms.size]) else continue)
  }

  found
}

// Closes in on the most room between two pairs, from one between them that has more than either.
fn Floor.widest_between(self, before: Room, start: Room, after: Room) -> Room {
  var low = before, best = start, high = after
  for _ in 0..12 {
    if best.fit() != :cramped { break }
    if 1.0 - best.size > 4.0 * (best.size - min(low.size, high.size)) { break }  // It's too flat.
    (lower, higher) = (@room(low.pair.middle(best.pair)), @room(high.pair.middle(best.pair)))
    (low, best, high) = if lower.size > max(best.size, higher.size) {
      (low, lower, best)
    } else if higher.size > best.size {
      (best, higher, high)
    } else {
      (lower, best, higher)
    }
  }

  best
}

// Moves both ends toward more room, until there's enough or no more to be had. The way may be along
// a narrow ridge, so each ring is turned from the last.
fn Floor.widest_near(self, start: Room) -> Room {
  var best = start, step = widest_step
  for round in 0..200 {
    if best.fit() != :cramped or step < 1e-4 { break }
    if 1.0 - best.size > 50.0 * step { break }  // Such small steps won't make up what's missing.
    near = best.pair.ring(@reaches, step, turn: 0.3 * F64(round)).map(pair => @room(pair))
    if near.max_by(room => room.size) is some(wider) and wider.exceeds(best) {
      best = wider
      step = min(step * 1.5, widest_step)
    } else {
      step *= 0.75
    }
  }

  best
}

// The room's own circle if it counts, or if it's half that size, the one that cuts into the next
// layer no more than it has to.
fn Floor.least_cut(self, room: Room) -> Trial? {
  if room.fit() != :cramped { return room.trial() }
  if room.size < 0.5 { return none }

  Trial { pair: room.pair, bend: (try bends.least(@section, room.pair)).for_both() }
}

// The circles to try at one cell of a grid of rooms. If it's cramped, they're the nearest that
// count.
pub fn Floor.trials_at(self, rooms: [List<Room>], row: Int, column: Int) -> List<Trial> {
  own = rooms[row][column]
  match own.fit() {
    :touches_base => return [own.trial()]
    :clears_base => return []  // The main grid has the deepest arcs.
    :cramped => {}
  }

  sides = [(-1, 0), (1, 0), (0, -1), (0, 1)].map(((down, across)) => {
    rooms.get(row + down)?.get(column + across)
  })

  found = sides.filter_map(side => @brink(own, try side))

  // All of the pairs that have room may lie between the stations, near one that comes closest.
  var widest = List<Room>()
  for line in sides.chunks(2) {
    if line is [some(before), some(after)] and own.exceeds(before) and own.exceeds(after) {
      widest.push(@widest_between(before, own, after))
    }
  }

  if own.size > no_room and sides.all(side => side is not some(near) or own.exceeds(near)) {
    widest.push(@widest_near(own))
  }

  found + widest.filter_map(room => @least_cut(room))
}
