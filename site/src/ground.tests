import math

test "a slide uncovers fresh gravel, which darkens again" {
  var ground = Ground()
  for _ in 0..20 { ground.follow_slide(0, :east) }
  expect ground.patches[0].freshness > 0.8
  expect 0.0 < ground.patches[1].freshness < ground.patches[0].freshness
  expect ground.patches[2].freshness == 0.0

  for _ in 0..900 { ground.age([0], 0.1) }
  expect ground.patches[0].freshness < 0.05
}

test "any ground grips less after a slide, until it settles" (cell: Cell, kind: GroundKind) {
  var ground = Ground()
  ground.set_kind(kind)
  settled = ground.grip(cell)
  ground.follow_slide(cell, :south)
  expect 0 < ground.grip(cell) < settled

  for _ in 0..20 { ground.age([cell], 0.1) }
  expect ground.grip(cell) == settled
}

test "a quake loosens near ground first, and far ground later" {
  var ground = Ground()
  (near, far) = (grid.cell_at(10, 0), grid.cell_at(0, -60))
  ground.start_quake(vec2(0, 0), 0.5)
  for _ in 0..10 { ground.spread_quakes([near, far], 0.05) }
  expect (ground.patches[near].looseness, ground.patches[far].looseness) == (0.5, 0.0)
  for _ in 0..50 { ground.spread_quakes([near, far], 0.05) }
  expect ground.patches[far].looseness == 0.5 and ground.quakes.is_empty()
}

type Disturbance = nothing | leaving | landing | quake

fn degrees(grip: Grip) -> F64 { (F64(grip) / 1000.0).sqrt().asin() * 180.0 / math.pi }

test "each ground has its angle when settled, and a lower one when just moved or shaken" {
  cells = List.filled_by(grid.cell_count, cell => Cell(cell))
  var ground = Ground()
  (kind, settled, loose) =
    each((GroundKind.sand, 20.0, 12.0), (:gravel, 29.0, 16.0), (:boulders, 40.0, 24.0))
  ground.set_kind(kind)
  disturb = each(Disturbance.all)
  expected = if disturb is :nothing { settled } else { loose }
  for cell in cells {
    match disturb {
      :nothing => {}
      :leaving => ground.uncover(cell)
      :landing => ground.cover(cell, 1.0)
      :quake => {
        ground.start_quake(grid.offset(cell, vec2(0, 0)), 1.0)
        ground.spread_quakes([cell], 0.01)
        ground.quakes.clear()
      }
    }
  }

  angles = cells.map(cell => degrees(ground.grip(cell)))
  expect (angles.sum() / F64(angles.size) - expected).abs() < 0.5
  expect angles.all(angle => (angle / expected - 1.0).abs() < 0.13)
}

test "however loose a place is, gravel grips it better than sand, and boulders better still" (
  cell: Cell,
  looseness: u8,
) {
  var ground = Ground(), grips = List<Grip>()
  ground.patches[cell].looseness = F64(looseness) / 255.0
  for kind in [GroundKind.sand, :gravel, :boulders] {
    ground.set_kind(kind)
    grips.push(ground.grip(cell))
  }

  expect 0 < grips[0] < grips[1] < grips[2]
}
