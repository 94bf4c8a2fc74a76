// The ledger of electric charge, in whole units. Other modules can only change it through these
// methods, so its total stays at zero whatever they do.
import ./bolt { Bolt }

pub const grain_count = 7000

// This much charge changes hands in one collision.
pub const charge_per_hit = 5

pub type GrainId = Int where 0 <= it < grain_count

pub type Charges { pub readonly grains: List<Int>, pub readonly ground: Int }
  where grains.size == grain_count
  claim @grains.sum() + @ground == 0

pub fn Charges.new() -> Charges {
  claim result.ground == 0 and every charge in result.grains { charge == 0 }

  Charges { grains: List.filled(grain_count, 0), ground: 0 }
}

// As in real ash, the small grain comes away negative and the large one positive.
pub fn Charges.rub(edit self, small: GrainId, large: GrainId) {
  require small != large
  claim @grains[small] == old @grains[small] - charge_per_hit
  claim @grains[large] == old @grains[large] + charge_per_hit
  claim every id in 0..grain_count {
    id == small or id == large or @grains[id] == (old @grains)[id]
  }

  claim @ground == old @ground

  @grains[small] -= charge_per_hit
  @grains[large] += charge_per_hit
}

// Gives all of a grain's charge to the ground.
pub fn Charges.earth(edit self, grain: GrainId) {
  claim @grains[grain] == 0 and @ground == old @ground + old @grains[grain]
  claim every id in 0..grain_count { id == grain or @grains[id] == (old @grains)[id] }

  @ground += @grains[grain]
  @grains[grain] = 0
}

// A bolt joins its grains as a wire would. If it reaches the ground they're all emptied, and
// otherwise they share their charge evenly.
pub fn Charges.discharge(edit self, bolt: Bolt) {
  claim every id in 0..grain_count { bolt.grains.has(id) or @grains[id] == (old @grains)[id] }
  claim if bolt.earthed_at is none { @ground == old @ground }
  claim @is_discharged(bolt)

  // The ground holds the pooled charge while it's being shared out.
  ground_before = @ground
  @drain(bolt)
  if bolt.earthed_at is none { @share(@ground - ground_before, bolt) }
}

pub spec fn Charges.is_discharged(self, bolt: Bolt) -> Bool {
  every a in bolt.grains {
    (bolt.earthed_at is none or @grains[a] == 0)
      and every b in bolt.grains { @grains[a] - @grains[b] <= 1 }
  }
}

fn Charges.drain(edit self, bolt: Bolt) {
  claim every id in bolt.grains { @grains[id] == 0 }
  claim every id in 0..grain_count { bolt.grains.has(id) or @grains[id] == (old @grains)[id] }

  for id in bolt.grains { @earth(id) }
}

// Moves `pool` from the ground to the bolt's grains. The first few get the units that are left
// over.
fn Charges.share(edit self, pool: Int, bolt: Bolt) {
  proved require every id in bolt.grains { @grains[id] == 0 }
  claim @ground == old @ground - pool
  claim every id in bolt.grains { 0 <= @grains[id] - pool.floor_div(bolt.grains.size) <= 1 }
  claim every id in 0..grain_count { bolt.grains.has(id) or @grains[id] == (old @grains)[id] }

  (even_share, left_over) = (pool.floor_div(bolt.grains.size), pool.floor_mod(bolt.grains.size))
  for k, id in bolt.grains {
    invariant @ground == old @ground - k * even_share - min(k, left_over)
    invariant every done in 0..k { 0 <= @grains[bolt.grains[done]] - even_share <= 1 }
    invariant every later in k..bolt.grains.size { @grains[bolt.grains[later]] == 0 }

    share = if k < left_over { even_share + 1 } else { even_share }
    @grains[id] += share
    @ground -= share
  }
}
