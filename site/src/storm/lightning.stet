// When lightning strikes, and what it may change.
import random { Rng }
import ./bolt { Bolt, breakdown }
import ./charges { Charges, GrainId, grain_count }
import ./crowd { Crowd }
import ./field { Field, uncertainty }
import ./grain { Grain }
import ./leader { Cloud }

// The grain in the air where the field is strongest, and its strength there.
pub fn strongest_field(grains: [Grain], field: Field) -> (GrainId, F32) {
  require grains.size == grain_count
  claim if result.1 > 0 {
    grains[result.0].is_aloft and result.1 == field.strength_at(grains[result.0].at)
  }

  claim every grain in grains {
    not (grain.is_aloft and field.strength_at(grain.at) > result.1)
  }

  claim result.1 >= 0

  var place: GrainId = 0, strongest: F32 = 0
  for id, grain in grains {
    if not grain.is_aloft { continue }
    strength = field.strength_at(grain.at)
    if strength > strongest { (place, strongest) = (id, strength) }
  }

  (place, strongest)
}

// The field has to pass the threshold by more than it could be out by.
pub spec fn is_breaking_down(grain: Grain, field: Field) -> Bool {
  grain.is_aloft and field.strength_at(grain.at) > breakdown + uncertainty
}

pub fn make_bolt(edit charges: Charges, grains: [Grain], field: Field, edit rng: Rng) -> Bolt? {
  require grains.size == grain_count
  claim (result is none) == every grain in grains { not is_breaking_down(grain, field) }
  claim if result is none { identical(charges, old charges) }
  claim if result is some(bolt) { is_breaking_down(grains[bolt.grains[0]], field) }
  claim if result is some(bolt) {
    every id in bolt.grains { grains[id].is_aloft }
  }

  claim if result is some(bolt) {
    every id in 0..grain_count {
      bolt.grains.has(id) or charges.grains[id] == (old charges).grains[id]
    }
  }

  claim if result is some(bolt) { charges.is_discharged(bolt) }
  claim if result is some(bolt) and bolt.earthed_at is none { charges.ground == old charges.ground }

  (origin, strength) = strongest_field(grains, field)
  if not (strength > breakdown + uncertainty) { return none }

  var bolt = try Bolt.start(origin, strength)
  crowd = Crowd(grains)
  leader.grow(edit bolt, Cloud { grains, charges: charges.grains, crowd, field }, edit rng)
  charges.discharge(bolt)
  bolt
}
