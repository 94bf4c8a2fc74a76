// The ledger of electric charge, in whole units. Other modules can only change it through these
// methods, so its total stays at zero whatever they do.

pub const grain_count = 6000

// This much charge changes hands in one collision.
pub const charge_per_hit = 5

pub type GrainId = Int where 0 <= it < grain_count

pub type Charges { pub readonly grains: List<Int>, pub readonly ground: Int }
  where grains.size == grain_count
  claim @grains.sum() + @ground == 0

pub fn Charges.new() -> Charges {
  claim result.ground == 0 and every charge in result.grains { charge == 0 }

  Charges { grains: List.filled(grain_count, 0), ground: 0 }
}

// As in real ash, the small grain comes away negative and the large one positive.
pub fn Charges.rub(edit self, small: GrainId, large: GrainId) {
  require small != large
  claim @grains[small] == old @grains[small] - charge_per_hit
  claim @grains[large] == old @grains[large] + charge_per_hit
  claim every id in 0..grain_count {
    id == small or id == large or @grains[id] == (old @grains)[id]
  }

  claim @ground == old @ground

  @grains[small] -= charge_per_hit
  @grains[large] += charge_per_hit
}

// Gives all of a grain's charge to the ground.
pub fn Charges.earth(edit self, grain: GrainId) {
  claim @grains[grain] == 0 and @ground == old @ground + old @grains[grain]
  claim every id in 0..grain_count { id == grain or @grains[id] == (old @grains)[id] }

  @ground += @grains[grain]
  @grains[grain] = 0
}
