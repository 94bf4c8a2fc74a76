// What a bolt is: a tree of grains that begins where the air breaks down. Other modules can only
// make one through these methods.
import ./charges { GrainId }

// Air conducts where the electric field is stronger than this.
pub const breakdown: F32 = 100

// `parents[k]` is the position in `grains` of the grain that the bolt jumped from to reach
// `grains[k]`. `earthed_at` is the position of the grain from which it jumped to the ground.
pub type Bolt {
  pub readonly starting_field: F32,
  pub readonly grains: List<GrainId>,
  pub readonly parents: List<Size>,
  pub readonly earthed_at: Size? = none,
}
  claim @starting_field > breakdown
  // Every grain is on the bolt just once, and is joined to the first by a chain of jumps.
  claim @parents.size == @grains.size >= 1
  claim every k in 1..@grains.size { @parents[k] < k }
  claim every k in 0..@grains.size {
    every earlier in 0..k { @grains[earlier] != @grains[k] }
  }
  claim if @earthed_at is some(k) { k < @grains.size }

// `field` is the strength of the electric field at the grain.
pub fn Bolt.start(grain: GrainId, field: F32) -> Bolt? {
  claim (result is not none) == (field > breakdown)
  claim if result is some(bolt) { bolt.grains == [grain] and bolt.earthed_at is none }

  if not (field > breakdown) { return none }
  Bolt { starting_field: field, grains: [grain], parents: [0] }
}

// Jumps to a grain from the one at position `from`. Returns false if it's on the bolt already.
pub fn Bolt.jump(edit self, from: Size, to: GrainId) -> Bool {
  require from < @grains.size
  claim result == not old @grains.has(to)
  claim if result {
    @grains == old @grains + [to] and @parents == old @parents + [from]
  }

  claim if not result { identical(self, old self) }

  if @grains.has(to) { return false }
  @grains.push(to)
  @parents.push(from)
  true
}

pub fn Bolt.jump_to_ground(edit self, from: Size) {
  require from < @grains.size

  @earthed_at = from
}
