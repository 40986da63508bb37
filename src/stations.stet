// Chooses the places along the ground where the first circles begin and end. All of them are
// distances along the ground.
//
// Even steps alone would miss a small face in a wide section, a narrow load or a thin seam, so more
// stations are set around each of those.
import ./ground { Ground }
import ./outline { Outline, metres }
import ./pair { Reach }
import ./section { Section }

// A vertex that's within this many metres of a straight line isn't a corner.
const straight = 0.01

// Returns the two ends of the ground and at most `count` corners between them, in order. Each one
// that's added is the vertex that's farthest from the line through those chosen so far.
fn corners(ground: Ground, count: Int) -> List<F64> {
  var chosen: List<Int> = [0, ground.distances.size - 1]
  for _ in 0..count {
    var farthest: (Int, Int)? = none, greatest = straight
    for at in 1..chosen.size {
      (from, to) = (ground.outline.point(chosen[at - 1]), ground.outline.point(chosen[at]))
      for index in chosen[at - 1] + 1..chosen[at] {
        offset = ground.outline.point(index).side_of(from, to).abs() / from.distance_to(to)
        if offset > greatest {
          greatest = offset
          farthest = (at, index)
        }
      }
    }

    (at, index) = farthest else break
    chosen.insert(at, index)
  }

  chosen.map(index => ground.distances[index])
}

fn is_buried(base: Outline, ground: Ground, distance: F64) -> Bool {
  point = ground.point_at(distance)
  base.height_at(point.x) < point.y
}

// Finds where a base comes out of the ground, if it's buried at just one of the two distances.
fn outcrop(base: Outline, ground: Ground, from: F64, to: F64) -> F64? {
  starts_buried = is_buried(base, ground, from)
  if starts_buried == is_buried(base, ground, to) { return none }

  var buried = if starts_buried { from } else { to }, bare = if starts_buried { to } else { from }
  for _ in 0..60 {
    middle = (buried + bare) / 2.0
    if is_buried(base, ground, middle) { buried = middle } else { bare = middle }
  }

  buried
}

// Where a base comes out of the ground, between each two turns.
fn outcrops(base: Outline, ground: Ground, turns: [F64]) -> List<F64> {
  var places = List<F64>()
  for i in 1..turns.size {
    places.push(outcrop(base, ground, turns[i - 1], turns[i]) else continue)
  }

  places
}

// Sorts the places, and drops any that's within `spacing` metres of the one before.
fn tidied(places: [F64], spacing: F64 = 0.001) -> List<F64> {
  var kept = List<F64>()
  for place in places.sorted_by(each => each) {
    if kept.last() is not some(last) or place > last + spacing { kept.push(place) }
  }

  kept
}

// The main places where the ground turns, a base comes out of it, or a load begins or ends.
fn landmarks(section: Section) -> List<F64> {
  ground = section.ground
  turns = corners(ground, section.settings.grid)
  var places = copy turns
  for layer in section.strata.layers { places.append(outcrops(layer.base, ground, turns)) }

  for load in section.loads {
    places.extend([ground.distances_at(load.span.low).1, ground.distances_at(load.span.high).0])
  }

  tidied(places)
}

// Returns the main grid's stations for one end, in order.
pub fn for_grid(section: Section, reach: Reach) -> List<F64> {
  steps = section.settings.grid
  marks = landmarks(section)
  var places: List<F64> = [reach.high] + marks
  for i in 0..steps {
    places.push(reach.low + (reach.high - reach.low) * F64(i) / F64(steps))
  }

  // A slip at a feature is about the feature's size, so these are set by that size.
  for i in 1..marks.size {
    gap = marks[i] - marks[i - 1]
    places.extend([marks[i - 1] - gap, marks[i - 1] + gap / 2.0, marks[i] + gap])
  }

  tidied(places.filter(place => reach.has(place)))
}

// A slip that's longer than this is left to the main grid, since it spans two of the even steps.
fn longest_small_slip(section: Section) -> F64 {
  2.0 * (section.ground.length() / F64(section.settings.grid))
}

// The lengths of small slips. They double, from the smallest slip that counts.
fn small_sizes(section: Section) -> List<F64> {
  var sizes = List<F64>(), size = section.settings.min_depth
  while size <= longest_small_slip(section) {
    sizes.push(size)
    size *= 2.0
  }

  sizes
}

// How far from a detail the circles around it go. With min-area the doubled sizes may all be too
// small, so it adds some that are about as long as a slip that's just large enough.
pub fn detail_sizes(section: Section) -> List<F64> {
  least = section.settings.min_area else return small_sizes(section)
  lengths = [1.0, 1.5, 2.0, 3.0, 4.0, 6.0].map(times => times * least.sqrt())
  small_sizes(section) + lengths.filter(length => length <= longest_small_slip(section))
}

// How many of a layer's outcrops, and of the ground's corners, get closer stations.
const closely_searched = 4

// Returns a layer's stations for one end. They're the main grid's, with more near where the layer
// comes out of the ground, and near the main corners.
pub fn for_layer(section: Section, layer: Size, reach: Reach) -> List<F64> {
  ground = section.ground
  turns = corners(ground, section.settings.grid)
  top_and_bottom = section.strata.layers[max(layer - 1, 0)..layer + 1]
  exposed = top_and_bottom.flat_map(each => outcrops(each.base, ground, turns))
  main = corners(ground, closely_searched)

  var places = for_grid(section, reach)
  for mark in exposed.first_items(closely_searched) + main[1..main.size - 1] {
    for size in small_sizes(section) { places.extend([mark - size, mark + size]) }
  }

  tidied(places.filter(place => reach.has(place)))
}

// The place of each vertex of the ground, and the place over each vertex of a boundary, in order.
// The landmarks have to be few, since every pair of stations is tried. These leave out no feature,
// since even a pocket of soil has a vertex somewhere between its two sides.
pub fn for_details(section: Section) -> List<F64> {
  ground = section.ground
  var over_boundaries = List<F64>()
  for boundary in section.boundaries() {
    for vertex in boundary.vertices {
      if ground.outline.left() < vertex.x < ground.outline.right() {
        over_boundaries.push(ground.distances_at(metres(vertex.x)).0)
      }
    }
  }

  // The same circles cover vertices that are nearer together than the thinnest slip is deep.
  tidied(ground.distances + tidied(over_boundaries, section.settings.min_depth))
}
