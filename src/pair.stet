// A circle's two ends, and where they may be. Each is a distance along the ground.
import ./ground { Ground }
import ./section { Section, Span }

pub data Pair { left: F64, right: F64 }

pub fn Pair.length(self) -> F64 { @right - @left }

pub fn Pair.middle(self, other: Pair) -> Pair {
  Pair { left: (@left + other.left) / 2.0, right: (@right + other.right) / 2.0 }
}

// The eight pairs around this one, in order. Each end moves by a share of the distance between
// them, and keeps to its reach. The ring may be turned by an angle.
pub fn Pair.ring(self, reaches: Reaches, step: F64, turn: F64 = 0.0) -> List<Pair> {
  stride = step * @length()
  (along, across) = (stride * turn.cos(), stride * turn.sin())
  moves = [(-1, -1), (-1, 0), (-1, 1), (0, 1), (1, 1), (1, 0), (1, -1), (0, -1)]
  moves.map(((left, right)) => reaches.clamp(Pair {
    left: @left + F64(left) * along - F64(right) * across,
    right: @right + F64(left) * across + F64(right) * along,
  }))
}

// The part of the ground where one end of a circle may be.
pub data Reach { low: F64, high: F64 }

pub fn Reach.new(ground: Ground, span: Span?) -> Reach {
  limits = span else return Reach { low: 0.0, high: ground.length() }
  Reach { low: ground.distances_at(limits.low).0, high: ground.distances_at(limits.high).1 }
}

pub fn Reach.has(self, place: F64) -> Bool { @low <= place <= @high }

// What `left-end` and `right-end` allow.
pub data Reaches { left: Reach, right: Reach }

pub fn Reaches.new(section: Section) -> Reaches {
  Reaches {
    left: Reach(section.ground, section.settings.left_end),
    right: Reach(section.ground, section.settings.right_end),
  }
}

pub fn Reaches.clamp(self, pair: Pair) -> Pair {
  Pair {
    left: pair.left.clamp(@left.low, @left.high),
    right: pair.right.clamp(@right.low, @right.high),
  }
}
