// The state of the surface: how weathered each pile's top is, and how well it grips.
import bytes { Bytes }
import shading
import ./file_limits { vast }
import ./geometry { Vec2, vec2 }
import ./grid { Cell, Heading }
import ./slope { Grip }

// Ground grips less when it has just moved. The gap is what lets one slipping grain start a
// landslide.
pub table GroundKind | label: Str | settled_grip: F64 | loose_grip: F64 {
  sand               | "Sand"     | 117.0             | 43.0   // About 20 and 12 degrees.
  gravel             | "Gravel"   | 235.0             | 75.0   // About 29 and 16.
  boulders           | "Boulders" | 413.0             | 165.0  // About 40 and 24.
}

pub table after(kind: GroundKind) -> GroundKind {
  :sand     => :gravel
  :gravel   => :boulders
  :boulders => :sand
}

const settling_seconds = 0.7
const weathering_seconds = 16.0
pub const quake_speed = 45.0
const quake_range = 110.0

// Each quake costs a pass over the piles. To have this many takes over 200 strikes a second.
const most_quakes = 500

// `freshness` and `looseness` run from 0 to 1. `flow` is the way that grains have lately left.
pub data Patch { freshness: F64 = 0.0, looseness: F64 = 0.0, flow: Vec2 = vec2(0, 0) }

// A ring of shaking that spreads from a place on the grid.
data Quake { center: Vec2, strength: F64, radius: F64 = 0.0 }

// A file from before there was a choice has no `kind`, and so is read as gravel.
pub type Ground {
  pub readonly patches: List<Patch>,
  quakes: List<Quake> = [],
  pub readonly kind: GroundKind = :gravel,
} where patches.size == grid.cell_count
  claim every method except [set_kind] { @kind == old @kind }

pub Ground is Bytes

pub fn Ground.new() -> Ground { Ground { patches: List.filled(grid.cell_count, Patch {}) } }

// Whether a file's ground is one that the page can run with.
pub fn Ground.is_sound(self) -> Bool {
  @patches.all(patch => patch.is_sound())
    and @quakes.size <= most_quakes
    and @quakes.all(quake => quake.is_sound())
}

fn Patch.is_sound(self) -> Bool {
  0.0 <= @freshness <= 1.0 and 0.0 <= @looseness <= 1.0 and @flow.length() <= vast
}

fn Quake.is_sound(self) -> Bool {
  @center.length() <= vast and 0.0 <= @strength <= 1.0 and 0.0 <= @radius <= quake_range
}

pub spec fn Ground.differs_only_in_kind(self, other: Ground) -> Bool {
  identical(self, Ground { ..other, kind: @kind })
}

pub fn Ground.set_kind(edit self, kind: GroundKind) { @kind = kind }

// Some cells are rougher than others, which frays a landslide's edges.
pub fn Ground.grip(self, cell: Cell) -> Grip {
  // In any cell, settled or loose ground holds to within 13% of the angle for its kind. These are
  // those limits as grips.
  spec looseness = @patches[cell].looseness
  claim if looseness == 0.0 {
    match @kind {
      :sand => 90 <= result <= 147
      :gravel => 182 <= result <= 293
      :boulders => 326 <= result <= 503
    }
  }

  claim if looseness == 1.0 {
    match @kind {
      :sand => 33 <= result <= 54
      :gravel => 58 <= result <= 96
      :boulders => 128 <= result <= 207
    }
  }

  // While it settles, it's somewhere between the two.
  claim if 0.0 <= looseness <= 1.0 {
    match @kind {
      :sand => 33 <= result <= 147
      :gravel => 58 <= result <= 293
      :boulders => 128 <= result <= 503
    }
  }

  roughness = 0.8 + 0.4 * F64(shading.random(cell))
  grip = @kind.settled_grip + (@kind.loose_grip - @kind.settled_grip) * @patches[cell].looseness
  (grip * roughness).to_int_clamped(0, slope.sheer)
}

// A grain has left this pile. The first few take off the dark crust, and later ones brighten it
// less and less, so that a landslide's busiest channels stand out.
pub fn Ground.uncover(edit self, cell: Cell) {
  edit patch = @patches[cell]
  patch.freshness += (1.0 - patch.freshness).powi(2) * 0.2
  patch.looseness = 1.0
}

// A grain of this freshness has come to rest on this pile.
pub fn Ground.cover(edit self, cell: Cell, freshness: F64) {
  edit patch = @patches[cell]
  patch.freshness += (freshness - patch.freshness) * 0.3
  patch.looseness = 1.0
}

pub fn Ground.follow_slide(edit self, from: Cell, heading: Heading) {
  @cover(grid.neighbor(from, heading), @patches[from].freshness)
  @uncover(from)
  @patches[from].flow += vec2(F64(heading.dx), F64(heading.dy))
}

pub fn Ground.start_quake(edit self, center: Vec2, strength: F64) {
  @quakes.push(Quake { center, strength })
}

// A quake moves no grain itself. It only loosens the ground as it passes.
pub fn Ground.spread_quakes(edit self, cells: [Cell], seconds: F64) {
  for edit quake in @quakes {
    quake.radius += quake_speed * seconds
    for cell in cells {
      behind = quake.radius - grid.offset(cell, quake.center).length()
      if 0.0 <= behind < 6.0 {
        @patches[cell].looseness = max(@patches[cell].looseness, quake.strength)
      }
    }
  }

  @quakes.retain(quake => quake.radius < quake_range)
}

// Loose gravel settles quickly, and sunlight slowly darkens what's fresh.
pub fn Ground.age(edit self, cells: [Cell], seconds: F64) {
  for cell in cells {
    edit patch = @patches[cell]
    patch.freshness *= 1.0 - seconds / weathering_seconds
    patch.looseness = max(patch.looseness - seconds / settling_seconds, 0.0)
    patch.flow *= 1.0 - 2.0 * seconds / settling_seconds
  }
}
