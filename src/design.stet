// A section, and the design cases in which it has to hold.
import ./outline { Outline }
import ./section { Load, Section, Settings }

pub type Hundredths = Decimal(2)

// A factor of safety that a case has to reach.
pub type Required = Hundredths where 0.1 <= it <= 10

// What one case changes in the section that all of them share.
pub data Case {
  name: Text,
  required: Required,
  water: Outline? = none,
  loads: List<Load> = [],
  is_undrained: Bool = false,
  quake: F64? = none,
  is_ponded: Bool = false,
  min_area: F64? = none,
}

pub data Design { section: Section, cases: List<Case> }

pub fn Case.applied_to(self, section: Section) -> Section {
  Section {
    ..section,
    strata: if @is_undrained { section.strata.undrained() } else { section.strata },
    water: @water else section.water,
    loads: section.loads + @loads,
    settings: Settings { ..section.settings, min_area: @min_area else section.settings.min_area },
    quake: @quake,
    is_ponded: @is_ponded,
  }
}
