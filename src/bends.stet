// The bends at which an arc between two ends meets a limit. The factor jumps or turns sharply
// there, so the weakest circle is often at one of them.
import ./arc { Bend, bend_allowed, bend_holding, bend_reaching, deepest, flattest }
import ./pair { Pair }
import ./section { Section }
import ./trial { ends }

// Those that just touch each base.
pub fn touching(section: Section, pair: Pair) -> List<Bend> {
  (from, to) = ends(section, pair) else return []
  section.strata.layers.filter_map(layer => bend_reaching(from, to, layer.base, 0.0))
}

// Those that are just deep enough for min-depth, and just large enough for min-area.
pub data LeastBends {
  for_depth: F64,   // This may be flatter or deeper than any arc.
  for_area: Bend?,  // This is none if every arc has enough soil, or none has.
}

pub fn least(section: Section, pair: Pair) -> LeastBends? {
  (from, to) = try ends(section, pair)
  (surface, settings) = (section.ground.outline, section.settings)
  LeastBends {
    for_depth: bend_allowed(from, to, surface, settings.min_depth),
    for_area: if settings.min_area is some(area) {
      bend_holding(from, to, surface, area)
    } else {
      none
    },
  }
}

// The deeper of the two, or as near to it as an arc can be.
pub fn LeastBends.for_both(self) -> Bend {
  max(@for_depth, @for_area else flattest).clamp(flattest, deepest)
}

// Each of the least bends that an arc can have.
pub fn just_counting(section: Section, pair: Pair) -> List<Bend> {
  found = least(section, pair) else return []
  [Bend.of(found.for_depth), found.for_area].filter_map(bend => bend)
}
