// The figures that say how full each level of a table is.
import ./layout { Layout, Level }

pub data Occupancy { front: LevelOccupancy, back: LevelOccupancy, overflow: LevelOccupancy }

// `used` of a level's `slots` hold an entry. A slot that has been retired is in neither figure.
pub data LevelOccupancy { used: Int, slots: Int }

pub Occupancy is Shown {
  fn text(self) -> Text {
    Level.all.map(level => "{level.name} {@of(level).used}/{@of(level).slots}").join(", ")
  }
}

pub fn empty(layout: Layout) -> Occupancy {
  Occupancy {
    front: LevelOccupancy { used: 0, slots: layout.slots_in(:front) },
    back: LevelOccupancy { used: 0, slots: layout.slots_in(:back) },
    overflow: LevelOccupancy { used: 0, slots: layout.slots_in(:overflow) },
  }
}

pub fn Occupancy.of(self, level: Level) -> edit LevelOccupancy {
  match level {
    :front => @front
    :back => @back
    :overflow => @overflow
  }
}
