// The ground's outline, with places on it given by their distance along it. Unlike an x, that can
// name a point partway down a vertical face.
import ./outline { Millimetres, Outline, Point, Vertex, metres }

pub type Ground {
  pub readonly outline: Outline,
  pub readonly distances: List<F64>,  // from the left end to each vertex, in metres
}
  // Soil can't slide into a gap of no width, and the search would take one for an open trench.
  claim not has_crack(@outline.vertices)

// Some point is lower than both an earlier and a later point with the same x.
pub spec fn has_crack(points: [Vertex]) -> Bool {
  any later in 0..points.size {
    any at in 0..later {
      any earlier in 0..at {
        points[earlier].x == points[at].x == points[later].x
          and points[at].y < points[earlier].y
          and points[at].y < points[later].y
      }
    }
  }
}

// Returns the x of the first crack. That's where a vertical step goes down, and then up again.
fn find_crack(outline: Outline) -> Millimetres? {
  claim (result is not none) == has_crack(outline.vertices)

  points = outline.vertices
  var top = 0  // the highest point so far with the latest x
  for i in 1..points.size {
    invariant 0 <= top < i and points[top].x == points[i - 1].x
    invariant every at in 0..i {
      if points[at].x == points[top].x { points[at].y <= points[top].y }
    }

    invariant not has_crack(points[..i])

    (last, point) = (points[i - 1], points[i])
    if point.x == last.x and last.y < points[top].y and last.y < point.y { return point.x }
    if point.x != last.x or point.y > points[top].y { top = i }
  }

  none
}

pub data Crack { x: Millimetres }

pub fn Ground.new(take outline: Outline) -> Ground {
  claim fails == has_crack(outline.vertices)
  claim if succeeds { identical(result.outline, outline) }

  if find_crack(outline) is some(x) { fail Crack { x } }

  var distances: List<F64> = [0.0]
  for i in 1..outline.vertices.size {
    distances.push(distances[i - 1] + outline.point(i - 1).distance_to(outline.point(i)))
  }

  Ground { outline, distances }
}

pub fn Ground.length(self) -> F64 { @distances[@distances.size - 1] }

pub fn Ground.point_at(self, distance: F64) -> Point {
  next = @distances.partition_point(reached => reached <= distance)
  from = @outline.point(next - 1)
  if next == @distances.size { return from }
  share = (distance - @distances[next - 1]) / (@distances[next] - @distances[next - 1])
  from.toward(@outline.point(next), share)
}

// Returns the index of the first vertex that's strictly between two places, and one past the last.
pub fn Ground.vertices_between(self, left: F64, right: F64) -> (Int, Int) {
  (
    @distances.partition_point(distance => distance <= left),
    @distances.partition_point(distance => distance < right),
  )
}

// Returns the distances at which the ground reaches x and leaves it, which differ only at a
// vertical face. The x has to be on the ground.
pub fn Ground.distances_at(self, x: F64) -> (F64, F64) {
  first = @outline.vertices.partition_point(vertex => metres(vertex.x) < x)
  beyond = @outline.vertices.partition_point(vertex => metres(vertex.x) <= x)
  if first < beyond { return (@distances[first], @distances[beyond - 1]) }
  point = Point { x, y: @outline.height_at(x) }
  distance = @distances[first - 1] + @outline.point(first - 1).distance_to(point)
  (distance, distance)
}

test "places are found on slopes and on a vertical face" {
  corners = [(0, 9), (4, 6), (4, 6), (4, 0), (9, 0)]
  ground = Ground(Outline(corners.map(((x, y)) => Vertex { x: x * 1000, y: y * 1000 })))
  expect ground.length() == 16.0
  expect ground.point_at(0.0) == Point { x: 0.0, y: 9.0 }
  expect ground.point_at(8.0) == Point { x: 4.0, y: 3.0 }
  expect ground.point_at(16.0) == Point { x: 9.0, y: 0.0 }
  expect [0.0, 2.0, 4.0, 9.0].map(x => ground.distances_at(x))
    == [(0.0, 0.0), (2.5, 2.5), (5.0, 11.0), (16.0, 16.0)]
}
