// The electric field that the grains' charges make, above ground that conducts.
import shading { Vec2 }
import ./grain { Grain }
import ./grid { Grid }

// This sets how much charge it takes to reach the breakdown threshold.
const potential_per_charge: F32 = 0.18

// A real field also spreads toward the viewer and away, so it fades sooner than a flat one would.
const leak: F32 = 0.012

// The field counts as settled once no cell's potential is out by more than this.
const tolerance: F32 = 0.02
const most_sweeps = 600

// A settled field's strength is taken to be out by no more than this, which is ten times the most
// that has been seen in an eruption.
pub const uncertainty: F32 = 0.1

pub type Field { pub readonly potential: Grid, sources: Grid }

pub fn Field.new() -> Field { Field { potential: Grid(), sources: Grid() } }

// Which way a positive charge is pushed, and how hard.
pub fn Field.at(self, at: Vec2) -> Vec2 { @potential.slope_at(at) * -1 }

pub fn Field.strength_at(self, at: Vec2) -> F32 { @at(at).length() }

// Grains move little in one step, so a few sweeps keep the field close behind them.
pub fn Field.follow(edit self, grains: [Grain], charges: [Int]) {
  @sources = Grid()
  for id, charge in charges {
    if charge != 0 {
      @sources.add(grains[id].at, F32(charge) * potential_per_charge)
    }
  }

  for _ in 0..6 { _ = @potential.relax(@sources, grid.is_ground, leak: leak) }
}

// Catches all the way up with the charges that were last followed.
pub fn Field.settle(edit self) {
  for _ in 0..most_sweeps {
    if @potential.relax(@sources, grid.is_ground, leak: leak) < tolerance { return }
  }
}
