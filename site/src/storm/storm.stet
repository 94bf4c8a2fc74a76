// The whole simulation. It knows nothing about drawing, and runs as Wasm in the page.
import random { Rng }
import shading { Vec2, sin, vec2 }
import ./bolt { Bolt, breakdown }
import ./charges { Charges, charge_per_hit, grain_count }
import ./crowd { Crowd, Hit }
import ./field { Field }
import ./grain { Grain }
import ./grid { Grid }
import ./land
import ./lightning
import ./strike { Strike }
import ./updraft { Hand, Updraft }
import ./vent { Vent }
import ./wind { Wind }

pub const step_seconds: F32 = 1.0 / 60.0

// The air rests this long after a bolt, which keeps a fierce storm from strobing.
const rest_steps = 42

// The steady column has this many grains. The rest are a reserve, which the crater can draw on only
// for `blast_steps` after someone sets off a blast.
const column_grains = 6000
const blast_steps = 120

// Stirring can keep ash aloft for as long as it likes. So from here on the reserve is thrown as
// lava bombs, which are all back within ten seconds of their blast.
const first_bomb = 6600

// A grain has the same position in `grains` as its charge has in `charges`. After a step with a
// bolt, `charges_before_bolt` has the charges that the bolt found.
pub unique type Storm {
  grains: List<Grain>,
  charges: Charges,
  charges_before_bolt: Charges,
  field: Field,
  wind: Wind,
  vent: Vent,
  updraft: Updraft,
  rng: Rng,
  hand: Hand? = none,
  steps: Int = 0,
  rested_at: Int = 0,
  blast_ends_at: Int = 0,
} where grains.size == grain_count
  // A grain that has landed holds no charge.
  claim every id in 0..grain_count { @grains[id].is_aloft or @charges.grains[id] == 0 }

// A grain that's aloft, together with its charge.
pub data Speck { grain: Grain, charge: F32 }

// What the page needs in order to draw the storm.
pub data Snapshot { specks: List<Speck>, potential: Grid, time: F32, force: F32, updraft: Updraft }

// The charge that each part of the world holds, and the field at the grain where it's strongest.
pub data Reading { small_grains: Int, large_grains: Int, ground: Int, strongest_field: F32 }

// All that's shown of the storm at one instant.
pub data Still { snapshot: Snapshot, reading: Reading }

// What a replay needs: a strike, with the storm as its bolt found it and as it left it.
pub data Recording { strike: Strike, before: Still, after: Still }

// The charges sum to zero before and after. No grain moves, and only those on the branches differ.
pub spec fn Recording.is_truthful(self) -> Bool {
  (found, left) = (@before.snapshot.specks, @after.snapshot.specks)
  @before.reading.is_balanced()
    and @after.reading.is_balanced()
    and found.size == left.size
    and every k in 0..found.size {
      identical(found[k].grain, left[k].grain)
        and (identical(found[k].charge, left[k].charge) or @strike.reaches(found[k].grain.at))
    }
}

pub spec fn Reading.is_balanced(self) -> Bool { @small_grains + @large_grains + @ground == 0 }

// Only a step moves charge, so its claims cover all that the page can do to a storm.
claim never uses Charges.rub except [Storm.step]
claim never uses Charges.earth except [Storm.step]
claim never uses Charges.discharge except [Storm.step]

export fn Storm.new(seed: u32) -> Storm {
  Storm {
    grains: List.filled(grain_count, Grain {}),
    charges: Charges(),
    charges_before_bolt: Charges(),
    field: Field(),
    wind: Wind(),
    vent: Vent(),
    updraft: Updraft {},
    rng: random.new(seed),
  }
}

export fn Storm.snapshot(self) -> Snapshot { @snapshot_with(@charges, @field) }

fn Storm.snapshot_with(self, charges: Charges, field: Field) -> Snapshot {
  claim @is_shown_as(charges, result)

  var specks = List<Speck>()
  for id, grain in @grains {
    if grain.is_aloft {
      specks.push(Speck { grain, charge: F32(charges.grains[id]) })
    }
  }

  Snapshot {
    specks,
    potential: field.potential,
    time: @time(),
    force: @vent.force(),
    updraft: @updraft,
  }
}

// A snapshot has just the grains that are aloft, each with its own charge.
spec fn Storm.is_shown_as(self, charges: Charges, snapshot: Snapshot) -> Bool {
  aloft = range_list(0, grain_count).filter(id => @grains[id].is_aloft)
  snapshot.specks.size == aloft.size and every k, id in aloft {
    identical(snapshot.specks[k], Speck { grain: @grains[id], charge: F32(charges.grains[id]) })
  }
}

export fn Storm.reading(self) -> Reading {
  claim @is_read_as(@charges, result)

  @reading_with(@charges, @field)
}

fn Storm.reading_with(self, charges: Charges, field: Field) -> Reading {
  claim @is_read_as(charges, result)

  var small_grains = 0, large_grains = 0
  for id, charge in charges.grains {
    invariant small_grains + large_grains == charges.grains[..id].sum()
    invariant large_grains == @charge_of_large(charges, id)

    if @grains[id].is_large() { large_grains += charge } else { small_grains += charge }
  }

  (_, strongest_field) = lightning.strongest_field(@grains, field)
  Reading { small_grains, large_grains, ground: charges.ground, strongest_field }
}

spec fn Storm.is_read_as(self, charges: Charges, reading: Reading) -> Bool {
  reading.is_balanced()
    and reading.ground == charges.ground
    and reading.large_grains == @charge_of_large(charges, grain_count)
}

// The charge on the large grains among the first `count`.
spec fn Storm.charge_of_large(self, charges: Charges, count: Int) -> Int {
  require 0 <= count <= grain_count

  range_list(0, count).sum(id => if @grains[id].is_large() { charges.grains[id] } else { 0 })
}

// `strike` is what the latest step returned.
export fn Storm.record(self, strike: Strike) -> Recording {
  claim identical(result.strike, strike)
  claim @is_shown_as(@charges_before_bolt, result.before.snapshot)
    and @is_read_as(@charges_before_bolt, result.before.reading)
  claim @is_shown_as(@charges, result.after.snapshot)
    and @is_read_as(@charges, result.after.reading)
  claim if @is_left_by(strike) { result.is_truthful() }

  // The storm's own field is still the one that started the bolt, and catches up in its own time.
  var drained = copy @field
  drained.follow(@grains, @charges.grains)
  drained.settle()
  Recording {
    strike,
    before: @still_with(@charges_before_bolt, @field),
    after: @still_with(@charges, drained),
  }
}

pub spec fn Storm.is_left_by(self, strike: Strike) -> Bool {
  every id in 0..grain_count {
    @charges.grains[id] == @charges_before_bolt.grains[id] or strike.reaches(@grains[id].at)
  }
}

fn Storm.still_with(self, charges: Charges, field: Field) -> Still {
  Still { snapshot: @snapshot_with(charges, field), reading: @reading_with(charges, field) }
}

export fn Storm.blast(edit self) {
  claim identical(@charges, old @charges) and @steps == old @steps and @rested_at == old @rested_at

  @vent.blast()
  @blast_ends_at = @steps + blast_steps
}

// Says where the pointer is, `seconds` after it was last said.
export fn Storm.point(edit self, hand: Hand?, seconds: F32) {
  claim identical(@charges, old @charges) and @steps == old @steps and @rested_at == old @rested_at

  // Only a pointer that moves stirs the air, and not one that takes over from another.
  claim if (old @hand)?.id != hand?.id {
    identical(@wind, old @wind) and identical(@vent, old @vent)
  }

  if @hand is some(before) and hand is some(now) and now.id == before.id {
    updraft.stir(edit @wind, before.at, now.at, max(seconds, 0.001))
    @vent.fan((now.at - before.at).length() / 200)
  }

  @hand = hand
}

// Returns where the step's bolt went, if it had one.
export fn Storm.step(edit self) -> Strike? {
  // Off the branches that the page is given, only landing and collisions change a grain's charge.
  claim last Crowd.hits returned hits and every id, grain in @grains {
    not grain.is_aloft
      or @charges.grains[id] == (old @charges).grains[id] + gained_in(hits, id)
      or (result is some(strike) and strike.reaches(grain.at))
  }

  claim last Crowd.hits returned hits and every hit in hits { hit.is_contact(@grains) }

  // A grain lands only by reaching the ground, or by blowing past the side of the sky.
  claim every id, grain in @grains {
    if (old @grains)[id].is_aloft and not grain.is_aloft {
      grain.at.y > land.surface_y(grain.at.x) or grain.at.x.abs() > grid.extent.x / 2
    }
  }

  // Those branches are the bolt's. It starts where the air breaks down, and discharges its grains,
  // which are all aloft.
  claim if result is some(strike) {
    last lightning.make_bolt returned some(bolt)
      and strike.traces(bolt, @grains)
      and lightning.is_breaking_down(@grains[bolt.grains[0]], @field)
      and @charges.is_discharged(bolt)
      and every id in bolt.grains { @grains[id].is_aloft }
  }

  // The charges that are recorded for a replay are those after the collisions, and before the bolt.
  claim if result is some(strike) {
    @is_left_by(strike) and last Crowd.hits returned hits and every id, grain in @grains {
      not grain.is_aloft
        or @charges_before_bolt.grains[id] == (old @charges).grains[id] + gained_in(hits, id)
    }
  }

  // The field that starts it was worked out from the grains and charges of that moment, and
  // settled.
  claim before lightning.make_bolt(charges, grains, field, _) {
    last Field.follow(_, followed_grains, followed_charges) returned _
      and identical(followed_grains, grains)
      and followed_charges == charges.grains
      and after Field.follow returned _ {
        any Field.settle(settled) returned _ { identical(settled, field) }
      }
  }

  // No grain moves or lands once the field has been worked out, and no charge moves after the bolt.
  claim last Field.follow(_, followed, _) returned _ and identical(followed, @grains[..])
  claim every lightning.make_bolt(left, _, _, _) returned _ { identical(left, @charges) }

  // Bolts are at least 0.7 seconds apart, and the page is told of every one.
  claim @steps == old @steps + 1
  claim if result is none {
    @rested_at == old @rested_at and lightning.make_bolt never returned some(_)
  } else {
    @steps >= old @rested_at and @rested_at == @steps + 42
  }

  // No grain that's aloft is inside the mountain or the lake.
  claim every grain in @grains {
    not (grain.is_aloft and grain.at.y > land.surface_y(grain.at.x))
  }

  // Nor is any above the field's grid or beside it, where it would borrow another place's field.
  claim every grain in @grains {
    not (grain.is_aloft and (grain.at.y < grid.top_left.y or grain.at.x.abs() > grid.extent.x / 2))
  }

  @steps += 1
  @erupt()
  @move_air()
  @move_grains()
  @collide(Crowd(@grains).hits(@grains, step_seconds))
  @field.follow(@grains, @charges.grains)
  if @steps < @rested_at { return none }

  bolt = try @make_bolt()
  @rested_at = @steps + rest_steps
  Strike(bolt, @grains)
}

// The field lags a little behind the charges, so it's settled before it's trusted to start a bolt.
fn Storm.make_bolt(edit self) -> Bolt? {
  claim if result is some(bolt) { lightning.is_breaking_down(@grains[bolt.grains[0]], @field) }
  claim result is none or identical(@charges_before_bolt, old @charges)
  claim every id in 0..grain_count {
    @charges.grains[id] == (old @charges).grains[id]
      or (result is some(bolt) and bolt.grains.has(id))
  }

  if not (lightning.strongest_field(@grains, @field).1 > breakdown) { return none }
  @field.settle()
  @charges_before_bolt = @charges
  lightning.make_bolt(edit @charges, @grains, @field, edit @rng)
}

fn Storm.time(self) -> F32 { F32(@steps) * step_seconds }

// Once every usable grain is aloft, the vent can throw them out only as fast as they land.
fn Storm.erupt(edit self) {
  claim every id, grain in old @grains { not grain.is_aloft or identical(@grains[id], grain) }

  // The reserve is only for a blast that has run short.
  claim every id in column_grains..grain_count {
    identical(@grains[id], (old @grains)[id]) or (@steps <= @blast_ends_at and @has_thrown(6000))
  }

  // All that's due is thrown while there's any ash to use, however much of the reserve is aloft.
  claim last Vent.step returned due
    and (@count_aloft() == old @count_aloft() + due
      or @has_thrown(if @steps <= @blast_ends_at { 7000 } else { 6000 }))

  usable = if @steps <= @blast_ends_at { grain_count } else { column_grains }
  for thrown in 0..@vent.step(edit @rng, step_seconds) {
    invariant @count_aloft() == old @count_aloft() + thrown

    id = @grains[..usable].find_where(grain => not grain.is_aloft) else return
    grain = @vent.throw_grain(edit @rng)
    @grains[id] = if id < first_bomb { grain } else { grain.as_bomb() }
  }
}

spec fn Storm.count_aloft(self) -> Int { @grains.count(grain => grain.is_aloft) }

// Whether the first `count` grains are all aloft.
spec fn Storm.has_thrown(self, count: Int) -> Bool {
  every id, grain in @grains { id >= count or grain.is_aloft }
}

fn Storm.move_air(edit self) {
  time = @time()
  @updraft.steer(@hand, time, step_seconds)
  @vent.fan(@updraft.grip * step_seconds)
  @updraft.blow(edit @wind, @vent.force(), step_seconds)

  // Gusts come where the ash is thickest, and keep it churning.
  grain = @grains[@rng.below(column_grains)]
  if grain.is_aloft and grain.age > 0.5 {
    (across, down) = @rng.normal32_pair()
    gust = @wind.at(grain.at) + vec2(across, down) * 16
    @wind.push(grain.at, 8, gust, 0.2)
  }

  @wind.step(step_seconds, sin(time * 0.037) * 1.8)
}

fn Storm.move_grains(edit self) {
  claim every id, grain in @grains {
    if grain.is_aloft {
      not (grain.has_landed() or grain.at.y < grid.top_left.y)
        and @charges.grains[id] == (old @charges).grains[id]
    } else {
      grain.has_landed() or not (old @grains)[id].is_aloft
    }
  }

  for id, edit grain in @grains {
    if not grain.is_aloft { continue }
    drift = electric_drift(@field.at(grain.at), @charges.grains[id])
    grain.fly(@wind.at(grain.at) + grain.local_air() + drift, step_seconds)
    if grain.has_landed() {
      grain.is_aloft = false
      @charges.earth(id)
    }
  }
}

fn Storm.collide(edit self, hits: [Hit]) {
  proved require every hit in hits { @grains[hit.small].is_aloft and @grains[hit.large].is_aloft }
  claim every id in 0..grain_count {
    @charges.grains[id] == (old @charges).grains[id] + gained_in(hits, id)
  }

  for hit in hits { @charges.rub(hit.small, hit.large) }
}

spec fn gained_in(hits: [Hit], id: Int) -> Int {
  (hits.count(hit => hit.large == id) - hits.count(hit => hit.small == id)) * charge_per_hit
}

// How fast the field pulls a grain through the air. It levels off, as drag grows with speed.
fn electric_drift(field: Vec2, charge: Int) -> Vec2 {
  pull = field * (F32(charge) * 0.0005)
  pull / (1 + pull.length() / 2)
}
