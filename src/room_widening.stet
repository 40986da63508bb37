// Looks between the stations for more room. All of the pairs of ends that have enough may lie
// there, near a cramped pair that comes closer than its neighbours.
//
// The numbers here aren't derived from anything. They trade time against missed slips, so after
// changing one, run slow/fine_grid.py and time test/large.sh.
part of room

// Under level ground, many rooms differ only by rounding.
fn Room.exceeds(self, other: Room) -> Bool { @adequacy > other.adequacy + 1e-6 }

fn Room.shortfall(self) -> F64 { 1.0 - @adequacy }

// The circles in the widest rooms near a cramped one, if it has more room than its neighbours.
fn Floor.widened(self, own: Room, around: [Sides]) -> List<Trial> {
  var widest = List<Room>()
  for sides in around {
    if sides.before is some(before)
        and own.exceeds(before)
        and sides.after is some(after)
        and own.exceeds(after) {
      widest.push(@widest_between(before, own, after))
    }
  }

  if own.adequacy > no_room and around.all(sides => own.tops(sides)) {
    widest.push(@widest_near(own))
  }

  widest.filter_map(room => @least_cut(room))
}

// At the edge of the grid there's no room to beat.
fn Room.tops(self, sides: Sides) -> Bool {
  [sides.before, sides.after].all(side => side is not some(near) or @exceeds(near))
}

// This many leave about a four-thousandth of the way between two stations.
const peak_halvings = 12

// A rounded peak rises above the middle of three even samples by no more than the middle is above
// the lowest. This many times that allows for uneven stations and for sharper peaks.
const most_peak_rise = 4.0

// Closes in on the most room between two pairs, from one between them that has more than either.
fn Floor.widest_between(self, before: Room, start: Room, after: Room) -> Room {
  var low = before, best = start, high = after
  for _ in 0..peak_halvings {
    if best.fit() != :cramped { break }
    rise = best.adequacy - min(low.adequacy, high.adequacy)
    if best.shortfall() > most_peak_rise * rise { break }

    (lower, higher) = (@room(low.pair.middle(best.pair)), @room(high.pair.middle(best.pair)))
    (low, best, high) = if lower.adequacy > max(best.adequacy, higher.adequacy) {
      (low, lower, best)
    } else if higher.adequacy > best.adequacy {
      (best, higher, high)
    } else {
      (lower, best, higher)
    }
  }

  best
}

// A climb's step is a share of the distance between the ends. It begins and grows as refining's
// does, but shrinks more slowly, so that several directions are tried at about each size.
const widest_step = 0.125
const finest_step = 1e-4
const step_growth = 1.5
const step_shrinkage = 0.75

// The way up may be a narrow ridge, so each ring is turned from the last by this many radians. That
// doesn't divide the 45 degrees between a ring's pairs, so the same directions don't come back.
const ring_turn = 0.3

// These two only bound the time. A step is taken to gain about its own size in adequacy, so a climb
// gives up when it's more than this many steps short.
const most_steps_short = 50.0
const most_climbing_rounds = 200

// Moves both ends toward more room, until there's enough or no more to be had.
fn Floor.widest_near(self, start: Room) -> Room {
  var best = start, step = widest_step
  for round in 0..most_climbing_rounds {
    if best.fit() != :cramped or step < finest_step { break }
    if best.shortfall() > most_steps_short * step { break }

    near = best.pair.ring(@reaches, step, turn: ring_turn * F64(round)).map(pair => @room(pair))
    if near.max_by(room => room.adequacy) is some(wider) and wider.exceeds(best) {
      best = wider
      step = min(step * step_growth, widest_step)
    } else {
      step *= step_shrinkage
    }
  }

  best
}

// With less room than this, a circle that counts would lie well into the next layer.
const least_adequacy_to_cut = 0.5

// The room's own circle if it counts, or else the one that cuts into the next layer no more than it
// has to.
fn Floor.least_cut(self, room: Room) -> Trial? {
  if room.fit() != :cramped { return room.trial() }
  if room.adequacy < least_adequacy_to_cut { return none }

  least = try bends.least(@section, room.pair)
  Trial { pair: room.pair, bend: least.for_both() }
}
