// What the tutors ask for: their performers, stages, items and formations.
import ./length { Extent, Length }

// A performer is known by their position in `performers`, and a group by its position in `groups`.
pub data Show {
  title: Text,
  performers: List<Text>,
  groups: List<Group>,
  understudies: Understudies = Map(),
  stages: List<Stage>,
  items: List<Item>,
}

pub data Group { name: Text, members: Set<Size> }

// Each leader's understudies, first choice first. The leaders are in the order of their lines.
pub type Understudies = Map<Size, List<Size>>

// `margin` is kept clear along all four edges. `away` has the performers who miss this stage.
pub data Stage { name: Text, size: Extent, margin: Length = 0, away: Set<Size> = Set() }

// One song or dance.
pub data Item {
  name: Text,
  room: Extent,            // The floor that each performer has to themself.
  poi_reach: Length = 0,   // From a performer's mark to the far side of their swinging poi.
  spread: Extent? = none,  // The widest spacing that the tutors want.
  formations: List<Formation>,
}

// The first row is at the front.
pub data Formation { name: Text, rows: List<Row> }

// Cells go from left to right as the audience sees them, and a gap is none.
pub data Row {
  cells: List<Who?>,
  may_fold: Bool = false,  // It may become two rows on a stage that's too narrow for it.
}

// Who may stand in a place.
pub type Who = anyone | group(Size) | fixed(Size)

// Whose fixed place this counts as when anyone's away. A solo, which is a place for a group of one,
// is its member's.
pub fn Show.owner(self, who: Who) -> Size? {
  match who {
    :anyone => none
    :group(index) => {
      members = @groups[index].members
      if members.size == 1 { members.keys()[0] } else { none }
    }
    :fixed(performer) => performer
  }
}

// The word that the tutors wrote for a place.
pub fn Show.name_of(self, who: Who) -> Str {
  match who {
    :anyone => "anyone"
    :group(index) => @groups[index].name
    :fixed(performer) => @performers[performer]
  }
}

pub fn Show.names(self, performers: [Size]) -> Text {
  performers.map(performer => @performers[performer]).join(", ")
}

pub fn Show.away_line(self, stage: Stage) -> Text { "Away: {@names(stage.away.keys().sorted())}" }

// A formation's name after its item's, as in "Haka: Wedge".
pub fn Show.heading(self, item: Size, formation: Size) -> Text {
  "{@items[item].name}: {@items[item].formations[formation].name}"
}
