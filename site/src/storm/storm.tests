import ./exact_field { ExactField }

fn after_seconds(seconds: Int, seed: u32 = 1) -> Storm {
  var storm = Storm(seed)
  for _ in 0..seconds * 60 { _ = storm.step() }
  storm
}

fn center_of(grains: [Grain]) -> Vec2 {
  expect grains.size >= 100
  vec2(grains.sum(grain => grain.at.x), grains.sum(grain => grain.at.y)) / F32(grains.size)
}

test "the wind lifts the small grains above the large ones" {
  aloft = after_seconds(12).grains.filter(grain => grain.is_aloft)
  small = center_of(aloft.filter(grain => not grain.is_large()))
  large = center_of(aloft.filter(grain => grain.is_large()))
  expect small.y < large.y - 10
}

test "collisions make small grains negative and large ones positive, and the fallen charge the ground" {
  storm = after_seconds(4)
  for id, grain in storm.grains {
    charge = storm.charges.grains[id]
    expect if not grain.is_aloft {
      charge == 0
    } else if grain.is_large() {
      charge >= 0
    } else {
      charge <= 0
    }
  }

  expect storm.charges.grains.count(charge => charge != 0) > 1000
  expect storm.charges.ground > 0
}

// Sets two clouds of 100 grains 20 units apart, and rubs each grain against its twin in the other.
fn with_two_clouds(rubs: Int) -> Storm {
  var storm = Storm(1)
  for k in 0..100 {
    at = vec2(F32(k % 10) - 90, F32(k / 10) + 25)
    storm.grains[k] = Grain { at, size: 0.1, is_aloft: true }
    storm.grains[100 + k] = Grain { at: at + vec2(20, 0), size: 0.1, is_aloft: true }
    for _ in 0..rubs { storm.charges.rub(k, 100 + k) }
  }

  storm
}

fn gap_after_a_second(take storm: Storm) -> F32 {
  for _ in 0..60 { _ = storm.step() }
  center_of(storm.grains[100..200]).x - center_of(storm.grains[..100]).x
}

test "clouds of opposite charge attract each other" {
  expect gap_after_a_second(with_two_clouds(20)) < gap_after_a_second(with_two_clouds(0)) - 0.3
}

test "left alone, a storm strikes every few seconds, both in the cloud and to the ground" {
  set_time_limit(2m)
  var storm = Storm(each(1, 2)), strikes = List<Strike>()
  for _ in 0..40 * 60 {
    if storm.step() is some(strike) { strikes.push(strike) }
  }

  expect 8 <= strikes.size <= 30
  expect strikes.any(strike => strike.is_earthed) and strikes.any(strike => not strike.is_earthed)
  for strike in strikes { expect strike.jumps.all(jump => jump.length() < 13) }
  expect strikes.count(forks) > strikes.size / 2
}

// Whether two sizable branches leave the same grain, other than the one where the bolt began.
fn forks(strike: Strike) -> Bool {
  branches = strike.jumps.filter(jump => jump.distance > 0 and jump.load > 5)
  branches.any(a => branches.any(b => a.from == b.from and a.to != b.to))
}

test "each bolt starts where a field worked out afresh passes the threshold" {
  var storm = with_two_clouds(60), bolts = 0
  for _ in 0..100 {
    var fresh = Field()
    for _ in 0..50 { fresh.follow(storm.grains, storm.charges.grains) }
    storm.field.follow(storm.grains, storm.charges.grains)
    bolt = storm.make_bolt() else continue
    expect fresh.strength_at(storm.grains[bolt.grains[0]].at) > breakdown
    bolts += 1
  }

  expect bolts > 0
}

test "a held pointer draws the plume toward it, and one that only hovers doesn't" {
  (x, is_pressed) = each((F32(-60), true), (F32(60), true), (F32(60), false))
  var storm = Storm(1)
  storm.point(Hand { at: vec2(x, 35), is_pressed }, step_seconds)
  for _ in 0..5 * 60 { _ = storm.step() }
  share = center_of(storm.grains.filter(grain => grain.is_aloft)).x / x
  expect if is_pressed { share > 0.3 } else { share.abs() < 0.1 }
}

test "a sweep of the pointer drags the air along" {
  var storm = Storm(1)
  for k in 0..20 {
    storm.point(Hand { at: vec2(F32(k) - 70, 30), is_pressed: false }, step_seconds)
    _ = storm.step()
  }

  expect storm.wind.at(vec2(-55, 30)).x > 15 and storm.wind.at(vec2(55, 30)).length() < 3
}

test "wild stirring loses no grain, and leaves the wind sane" {
  set_time_limit(2m)
  var storm = Storm(1), rng = random.new(1)
  for _ in 0..15 * 60 {
    (x, y) = rng.normal32_pair()
    storm.point(
      Hand { at: vec2(x * 100, 40 + y * 60), is_pressed: rng.chance(0.5) },
      F32(rng.below(2)) / 60,
    )
    _ = storm.step()
  }

  for grain in storm.grains.filter(grain => grain.is_aloft) {
    expect grain.at.x.abs() <= 120 and -30 < grain.at.y < 95 and grain.velocity.length() < 120
  }
}

// Loops through the plume and over the volcano's slopes.
fn sweeping_hand(step: Int) -> Hand {
  Hand { at: vec2(sin(F32(step) / 20) * 40, 50 + sin(F32(step) / 33) * 30), is_pressed: false }
}

test "ash that's swept against the mountain doesn't fly on inside it" {
  var storm = Storm(4)
  for step in 0..10 * 60 {
    storm.point(sweeping_hand(step), step_seconds)
    _ = storm.step()
    expect not storm.grains.any(grain => grain.is_aloft and grain.at.y > land.surface_y(grain.at.x))
  }
}

// Goes quickly round and round, up through the plume and down beside it.
fn circling_hand(step: Int) -> Hand {
  angle = F32(step) / 12
  Hand { at: vec2(20 + sin(angle) * 20, 35 + sin(angle - 1.57) * 32), is_pressed: false }
}

test "ash that's flung upward starts no bolt above the sky, where there's no field" {
  set_time_limit(2m)
  var storm = Storm(1), origins = List<Vec2>()
  for step in 0..10 * 60 {
    storm.point(circling_hand(step), step_seconds)
    if storm.step() is some(strike) { origins.push(strike.jumps[0].from) }
  }

  expect origins.size >= 3
  for origin in origins { expect origin.y >= 0 }
}

fn steps_with_strikes(hand: Hand?) -> List<Int> {
  var storm = Storm(1), steps = List<Int>()
  storm.point(hand, step_seconds)
  for step in 0..20 * 60 {
    if storm.step() is not none { steps.push(step) }
  }

  steps
}

test "a held updraft fans the storm, but its bolts stay 0.7 seconds apart" {
  set_time_limit(2m)
  fanned = steps_with_strikes(Hand { at: vec2(10, 20), is_pressed: true })
  expect fanned.size > steps_with_strikes(none).size * 3 / 2
  for k in 1..fanned.size { expect fanned[k] - fanned[k - 1] >= 42 }
}

test "a field that lingers after its charges have gone starts no bolt" {
  var storm = with_two_clouds(600)
  for _ in 0..50 { storm.field.follow(storm.grains, storm.charges.grains) }
  for id in 0..200 { storm.charges.earth(id) }
  storm.field.follow(storm.grains, storm.charges.grains)
  expect storm.reading().strongest_field > breakdown
  expect storm.make_bolt() is none
}

// Strokes upward from the ground again and again, which keeps even large grains from landing.
fn lifting_hand(step: Int) -> Hand {
  at = vec2(sin(F32(step) / 7) * 30, 88 - F32(step % 60) * 1.4)
  Hand { at, is_pressed: true, id: step / 60 }
}

type Stirring = left_alone | held | steered | swept | circled | lifted | wild

fn stir(edit storm: Storm, stirring: Stirring, edit rng: Rng) {
  (x, y) = rng.normal32_pair()
  hand: Hand? = match stirring {
    :left_alone => none
    :held => Hand { at: vec2(0, 8), is_pressed: true }
    :steered => Hand { at: vec2(sin(F32(storm.steps) / 100) * 70, 50), is_pressed: true }
    :swept => sweeping_hand(storm.steps)
    :circled => circling_hand(storm.steps)
    :lifted => lifting_hand(storm.steps)
    :wild => Hand { at: vec2(x * 100, 40 + y * 60), is_pressed: rng.chance(0.5) }
  }

  storm.point(hand, step_seconds)
}

// What a step's landings and collisions make of the charges, found by looking at every pair of
// grains.
fn charges_before_bolt(grains: [Grain], take charges: List<Int>) -> List<Int> {
  for id, grain in grains {
    if not grain.is_aloft { charges[id] = 0 }
    if not (grain.is_aloft and grain.size >= 0.5) { continue }

    for other_id, other in grains {
      if not (other.is_aloft and other.size < 0.5) { continue }
      gap = other.at - grain.at
      if gap.length_squared() < 0.25
          and (gap - (other.velocity - grain.velocity) * step_seconds).length() >= 0.5 {
        charges[id] += 5
        charges[other_id] -= 5
      }
    }
  }

  charges
}

test "in an eruption, each bolt starts where the exact field passes the threshold, and changes only its own grains" {
  set_time_limit(5m)
  stirring = each(Stirring.left_alone, :steered, :swept, :circled, :wild)
  var storm = Storm(8), rng = random.new(8), bolts = 0
  for _ in 0..30 * 60 {
    stir(edit storm, stirring, edit rng)
    if stirring is :wild and storm.steps % 240 == 0 { storm.blast() }
    at_start = storm.charges.grains
    strike = storm.step() else continue
    before = charges_before_bolt(storm.grains, at_start)
    expect storm.charges.grains != before
    for id, grain in storm.grains {
      expect storm.charges.grains[id] == before[id] or strike.jumps.any(jump => jump.to == grain.at)
    }

    origin = strike.jumps[0].from
    exact = ExactField(storm.grains.map(grain => grain.at), before).strength_at(origin)
    expect exact > 100
    expect (F64(storm.field.strength_at(origin)) - exact).abs() < 0.05
    bolts += 1
  }

  expect bolts >= 8
}

// Compares what's shown with these charges, and with the exact field that they make.
fn expect_to_show(still: Still, grains: [Grain], charges: [Int]) {
  aloft = List.filled_by(grain_count, id => id).filter(id => grains[id].is_aloft)
  expect still.snapshot.specks
    == aloft.map(id => Speck { grain: grains[id], charge: F32(charges[id]) })

  large = aloft.filter(id => grains[id].size >= 0.5).sum(id => charges[id])
  Reading { small_grains, large_grains, ground, strongest_field } = still.reading
  expect (small_grains, large_grains, ground) == (charges.sum() - large, large, -charges.sum())

  exact = ExactField(grains.map(grain => grain.at), charges)
  var strongest = 0.0
  for id in aloft {
    strength = exact.strength_at(grains[id].at)
    expect (F64(still.snapshot.potential.slope_at(grains[id].at).length()) - strength).abs() < 0.1
    strongest = max(strongest, strength)
  }

  expect (F64(strongest_field) - strongest).abs() < 0.1
}

test "a recording has the charges and the field from just before its bolt, and from just after" {
  set_time_limit(5m)
  stirring = each(Stirring.left_alone, :wild)
  var storm = Storm(3), rng = random.new(3), bolts = 0
  while bolts < 10 {
    stir(edit storm, stirring, edit rng)
    at_start = storm.charges.grains
    recording = storm.record(storm.step() else continue)
    expect_to_show(recording.before, storm.grains, charges_before_bolt(storm.grains, at_start))
    expect_to_show(recording.after, storm.grains, storm.charges.grains)
    bolts += 1
  }
}

test "a field that's a hair under the threshold starts no bolt, and one just over it does" {
  places = [vec2(-60, 40), vec2(F32(each(-80, -75, -45, -40)), F32(each(35, 40, 45)))]
  (strength, starts_bolt) = each((100.0, false), (100.2, true))
  var storm = Storm(1)
  for id, at in places { storm.grains[id] = Grain { at, is_aloft: true } }

  // The first grain is charged until one more rub would take the field at the second past
  // `strength`.
  per_rub = ExactField(places, [-50_000, 0]).strength_at(places[1]) / 10_000
  for _ in 0..(strength / per_rub).floor().to_int_clamped() { storm.charges.rub(0, 2) }
  storm.charges.earth(2)

  // The storm's own field comes to these charges from below, or from above.
  earlier = storm.charges.grains[0] * each(0, 2)
  for _ in 0..50 { storm.field.follow(storm.grains, [earlier]) }

  // It swings about as it catches up, so a bolt may come a few steps late.
  var has_struck = false
  for _ in 0..15 {
    storm.field.follow(storm.grains, storm.charges.grains)
    if storm.make_bolt() is not none { has_struck = true }
  }

  expect has_struck == starts_bolt
}

// The page skips this many seconds as it opens, and times such as "at 20 seconds" count from there.
const head_start = 8

// Takes a step, and returns how many grains left the crater in it.
fn step_and_count(edit storm: Storm) -> Int {
  _ = storm.step()
  expect storm.charges.grains.sum() + storm.charges.ground == 0
  storm.grains.count(grain => grain.is_aloft and grain.age == step_seconds)
}

fn thrown_in(seconds: Int, edit storm: Storm) -> Int {
  var thrown = 0
  for _ in 0..seconds * 60 { thrown += step_and_count(edit storm) }
  thrown
}

// A Storm is unique, so it has no `copy`.
fn twin_of(storm: Storm) -> Storm {
  Storm {
    grains: storm.grains,
    charges: storm.charges,
    charges_before_bolt: storm.charges_before_bolt,
    field: storm.field,
    wind: storm.wind,
    vent: storm.vent,
    updraft: storm.updraft,
    rng: storm.rng,
    hand: storm.hand,
    steps: storm.steps,
    rested_at: storm.rested_at,
    blast_ends_at: storm.blast_ends_at,
  }
}

test "a blast throws extra ash after the plume has been held for 20 seconds (seeds 3 and 11)" {
  set_time_limit(5m)

  // `column` is what the next ten seconds throw in a storm that has no reserve. Any change to a
  // storm moves that by a few tenths of a percent, either way.
  (seed, column) = each((u32(3), 2883), (u32(11), 2898))
  var storm = after_seconds(head_start, seed: seed)
  storm.point(Hand { at: vec2(0, 20), is_pressed: true }, step_seconds)
  _ = thrown_in(20, edit storm)

  var unblasted = twin_of(storm)
  storm.blast()
  expect thrown_in(2, edit storm) >= thrown_in(2, edit unblasted) + 200
  expect thrown_in(10, edit storm) >= column * 99 / 100
}

// Returns how many grains left the crater, and whether the volcano blasted by itself.
fn stir_for(seconds: Int, edit storm: Storm, stirring: Stirring, edit rng: Rng) -> (Int, Bool) {
  var thrown = 0, has_blasted = false
  for _ in 0..seconds * 60 {
    stir(edit storm, stirring, edit rng)
    force = storm.vent.force()
    thrown += step_and_count(edit storm)
    if storm.vent.force() > force + 0.02 { has_blasted = true }
  }

  (thrown, has_blasted)
}

test "however a storm has been stirred and blasted, a blast that stands alone throws 200 more grains" {
  set_time_limit(15m)
  stirring = each(Stirring.all)
  var storm = Storm(u32(Int(stirring))), rng = random.new(1), checked = 0
  _ = stir_for(15, edit storm, stirring, edit rng)
  while checked < 3 {
    // The button can be pressed every four seconds, which uses up all the ash that it can.
    for _ in 0..checked * 2 {
      _ = stir_for(4, edit storm, stirring, edit rng)
      storm.blast()
    }

    while stir_for(10, edit storm, stirring, edit rng).1 {}

    var unblasted = twin_of(storm), same_rng = copy rng
    (usual, is_spoiled) = stir_for(2, edit unblasted, stirring, edit same_rng)
    if is_spoiled { continue }

    storm.blast()
    expect stir_for(2, edit storm, stirring, edit rng).0 >= usual + 200
    checked += 1
  }
}

// The figures in these two tests are those of a storm that has no reserve.
test "a storm that's left alone makes the same bolts as it would with no reserve (seeds 3 and 11)" {
  set_time_limit(10m)
  (seed, bolts, earthed) = each((u32(3), 85, 76), (u32(11), 89, 77))
  var storm = Storm(seed), strikes = List<Strike>()
  for _ in 0..180 * 60 {
    if storm.step() is some(strike) { strikes.push(strike) }
  }

  expect (strikes.size, strikes.count(strike => strike.is_earthed)) == (bolts, earthed)
}

test "a blast with ash to spare goes exactly as it would with no reserve (seed 3)" {
  set_time_limit(5m)
  var storm = after_seconds(head_start + 20, seed: 3), unblasted = twin_of(storm)
  storm.blast()
  expect (thrown_in(2, edit unblasted), thrown_in(2, edit storm)) == (366, 756)
  _ = thrown_in(4, edit storm)
  reading = storm.reading()
  expect (reading.small_grains, reading.large_grains) == (-206_555, 128_179)
}

test "with all other ash stuck aloft, the bombs alone make a blast, and are back for the next" {
  set_time_limit(5m)
  stirring = each(Stirring.held, :circled, :lifted, :wild)
  var storm = Storm(1), rng = random.new(1)
  for id in 0..first_bomb {
    at = vec2(F32(id % 100) - 50, F32(id / 100) * 0.3 + 10)
    storm.grains[id] = Grain { at, size: F32(id % 97) / 1000, is_aloft: true }
  }

  _ = stir_for(1, edit storm, stirring, edit rng)
  storm.blast()
  _ = stir_for(2, edit storm, stirring, edit rng)
  expect storm.grains[first_bomb..].count(grain => grain.is_aloft) >= 300
  _ = stir_for(8, edit storm, stirring, edit rng)
  expect storm.grains[first_bomb..].count(grain => grain.is_aloft) == 0
}
