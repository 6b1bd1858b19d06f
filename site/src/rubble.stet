// Every grain there is: on the moon, in flight or escaped. Other modules can only move grains
// through these methods, so the count holds whatever they do.
//
// The moon is seen from above its pole. Each cell holds a pile of grains that stands on the plane
// of the equator, and the far half of the moon is taken to mirror the near one.
import ./grid { Cell, Heading }
import ./slide_rule { beside, gives_way, is_downhill, is_too_steep, way_to }
import ./slope { Forces, Grip }
import ./swarm { Grain, Swarm }

pub const total = 300_000

// `laid_on`, `slid_from` and `launched_from` have a cell for each time so far that a grain has done
// that. Only proofs see them, so they aren't stored.
pub type Rubble {
  pub readonly piles: List<Size>,
  pub readonly flying: Swarm,
  pub readonly escaped: Size,
  laid_on: ProofOnly<List<Cell>> = proof_only([]),
  pub readonly slid_from: ProofOnly<List<Cell>> = proof_only([]),
  launched_from: ProofOnly<List<Cell>> = proof_only([]),
} where piles.size == grid.cell_count
  claim @piles.sum() + @flying.size + @escaped == total
  // A pile has every grain that was laid on it, but for those that slid or were launched. Any code
  // that builds or changes a Rubble has to keep this, whether or not it's a method.
  claim every cell: Cell {
    @piles[cell] == times(@laid_on, cell) - times(@slid_from, cell) - times(@launched_from, cell)
  }
  claim every method except [slide] { @slid_from == old @slid_from }
  // A grain leaves its pile only if it slides or is launched, even in a method that's added later.
  claim every method except [launch] {
    every cell: Cell { @held_or_slid(cell) >= (old self).held_or_slid(cell) }
  }

spec fn times(cells: [Cell], cell: Cell) -> Int { cells.count(listed => listed == cell) }

// The grains on a pile, and those that have slid off it. This falls if one leaves any other way.
pub spec fn Rubble.held_or_slid(self, cell: Cell) -> Int { @piles[cell] + times(@slid_from, cell) }

pub data Census { on_moon: Int, in_flight: Int, escaped: Int }

// Heaps up the piles that are wanted, for as long as the grains last. The rest start as escaped.
pub fn Rubble.new(wanted: fn(Cell) -> Size) -> Rubble {
  var rubble = Rubble { piles: List.filled(grid.cell_count, 0), flying: Swarm(), escaped: total }
  for cell in 0..grid.cell_count { rubble.gather(cell, wanted(cell)) }
  rubble
}

fn Rubble.gather(edit self, cell: Cell, wanted: Size) {
  count = min(wanted, @escaped)
  @piles[cell] += count
  @escaped -= count
  @laid_on = proof_only(@laid_on + List.filled(count, cell))
}

// The grains as a file gives them, which may not add up.
pub data SavedRubble { piles: List<Int>, flying: Swarm, escaped: Int }
  where piles.size == grid.cell_count

pub fn Rubble.saved(self) -> SavedRubble {
  SavedRubble { piles: @piles.map(pile => Int(pile)), flying: @flying, escaped: @escaped }
}

// This is none if a count is negative, or the grains don't add up.
pub fn Rubble.restore(take saved: SavedRubble) -> Rubble? {
  spec given = old saved
  claim (result is not none)
    == (given.escaped >= 0
      and given.piles.all(pile => pile >= 0)
      and given.piles.sum() + given.flying.size + given.escaped == 300_000)
  claim if result is some(rubble) {
    identical(rubble.flying, given.flying)
      and rubble.escaped == given.escaped
      and every cell: Cell { rubble.piles[cell] == given.piles[cell] }
  }

  SavedRubble { piles, flying, escaped } = take saved
  if not (0 <= escaped <= total and piles.all(pile => 0 <= pile <= total)) { return none }
  if piles.sum() + flying.size + escaped != total { return none }
  unheaped = total - flying.size
  var rubble = Rubble { piles: List.filled(grid.cell_count, 0), flying, escaped: unheaped }
  for cell in 0..grid.cell_count {
    invariant rubble.escaped == unheaped - piles[..cell].sum()
    invariant every other: Cell {
      rubble.piles[other] == if other < cell { piles[other] } else { 0 }
    }

    rubble.gather(cell, piles[cell])
  }

  rubble
}

pub fn Rubble.census(self) -> Census {
  claim result.on_moon + result.in_flight + result.escaped == 300_000
  claim result.on_moon >= 0 and result.in_flight >= 0 and result.escaped >= 0
  claim result.on_moon == @piles.sum() and result.in_flight == @flying.size

  Census { on_moon: @piles.sum(), in_flight: @flying.size, escaped: @escaped }
}

// Slides a pile's top grain down the local slope if that exceeds its grip, and says which way it
// went. Nothing else moves a grain from one pile to another, short of putting it in flight.
pub fn Rubble.slide(edit self, cell: Cell, forces: Forces, grip: Grip) -> Heading? {
  spec before = old @piles
  spec local = slope.steepest(before, cell, forces)

  claim (result is not none) == (before[cell] > 0 and local.steepness > grip)
  claim if result is none { identical(self, old self) }
  claim if result is not none { @slid_from == old @slid_from + [cell] }
  claim if result is some(heading) {
    to = grid.neighbor(cell, heading)
    heading == local.heading
      and @piles[cell] == before[cell] - 1
      and @piles[to] == before[to] + 1
      and every other: Cell {
        other == cell or other == to or @piles[other] == before[other]
      }
  }

  // The same again, in terms that share nothing with the code. No grain slides uphill or along the
  // level, and the neighbor is the steepest if its slope would exceed any grip that another's
  // would.
  claim (result is not none) == gives_way(before, cell, forces, grip)
  claim if result is some(heading) {
    way = way_to(before, cell, heading)
    @piles[beside(cell, heading)] == before[beside(cell, heading)] + 1
      and is_downhill(forces, way)
      and every firmer: Grip {
        if gives_way(before, cell, forces, firmer) { is_too_steep(forces, way, firmer) }
      }
  }

  heading = try slope.slide_heading(@piles, cell, forces, grip)
  next = grid.neighbor(cell, heading)
  @piles[cell] -= 1
  @piles[next] += 1
  @laid_on = proof_only(@laid_on + [next])
  @slid_from = proof_only(@slid_from + [cell])
  heading
}

// Puts the top grain of a pile in flight, if there is one.
pub fn Rubble.launch(edit self, cell: Cell, grain: Grain) {
  spec lifted = min(old @piles[cell], 1)
  claim @piles[cell] == old @piles[cell] - lifted and @flying.size == old @flying.size + lifted
  claim every other: Cell { other == cell or @piles[other] == (old @piles)[other] }

  if @piles[cell] == 0 { return }
  @piles[cell] -= 1
  @flying.push(grain)
  @launched_from = proof_only(@launched_from + [cell])
}

// Lets the caller steer each grain in flight, but not add or remove one.
pub fn Rubble.steer(edit self, change: fn(edit Grain)) {
  claim @piles == old @piles and @escaped == old @escaped

  for index in 0..@flying.size {
    var grain = @flying.get(index)
    change(edit grain)
    @flying.set(index, grain)
  }
}

// Puts a flying grain on top of a pile. The last grain in flight takes over its index.
pub fn Rubble.land(edit self, index: Size, cell: Cell) {
  require index < @flying.size
  claim @piles[cell] == old @piles[cell] + 1 and @escaped == old @escaped
  claim every other: Cell { other == cell or @piles[other] == (old @piles)[other] }

  @flying.swap_remove(index)
  @piles[cell] += 1
  @laid_on = proof_only(@laid_on + [cell])
}

// Gives up a flying grain as escaped. The last grain in flight takes over its index.
pub fn Rubble.lose(edit self, index: Size) {
  require index < @flying.size
  claim @escaped == old @escaped + 1 and @piles == old @piles

  @flying.swap_remove(index)
  @escaped += 1
}

// Brings an escaped grain back into flight, if there is one.
pub fn Rubble.recall(edit self, grain: Grain) {
  claim @escaped == max(old @escaped - 1, 0) and @piles == old @piles

  if @escaped == 0 { return }
  @escaped -= 1
  @flying.push(grain)
}
