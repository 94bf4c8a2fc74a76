// The tab's Back and Forward bring a page back as it was left, as most browsers' do.
import random
import test_tabs { BrowserTab, wait }
import ./tests/helpers/in_album {
  contents_of, finish_lit, finish_photograph, from_to, look_through, press_keep_on,
}
import ./tests/helpers/in_storage { numbers_stored, stored_bytes }
import ./tests/helpers/world { frame_time, open_world, small_window, wait_for_eruption }

with test_tabs

test "Back and Forward are later visits, with every stored photograph and the choices made since" {
  set_time_limit(12m)
  tab = open_world(seed: 3, size: small_window)
  finish_photograph(tab)
  wait(3s)
  tab.visit("/?seed=7")
  wait_for_eruption(tab)
  for _ in 2..=4 { finish_lit(tab) }
  press_keep_on(tab, 3)
  before = look_through(tab)
  wait(3s)

  tab.back()
  wait_for_eruption(tab)
  expect tab.address() == "/?seed=3"
  expect contents_of(tab) == (from_to(1, 5), [3]) and look_through(tab) == before

  finish_lit(tab)
  press_keep_on(tab, 3)
  wait(3s)
  tab.forward()
  for _ in 0..2 {
    wait_for_eruption(tab)
    expect tab.address() == "/?seed=7" and contents_of(tab) == (from_to(1, 6), [])
    after = look_through(tab)
    expect after.all(seen => seen.notes == [])
    expect after[..4].map(seen => seen.file) == before.map(seen => seen.file)
    tab.reload()
  }
}

type Trip = visit | back | forward | reload | hide | lose_gpu

fn take_trip(tab: BrowserTab, trip: Trip, seed: Int) {
  match trip {
    :visit => tab.visit("/?seed={seed}")
    :back => tab.back()
    :forward => tab.forward()
    :reload => tab.reload()
    :hide => {
      tab.hide()
      wait(1m)
      tab.show()
    }
    :lose_gpu => tab.lose_gpu(missing_for: 1s)
  }

  wait_for_eruption(tab)
}

test "however one tab leaves and comes back, a stored photograph only ever goes to make room" {
  set_time_limit(24m)
  tab = open_world(seed: 3, size: small_window)
  var rng = random.new(each(1, 2)), stored = List<(Int, List<u8>)>(), kept = Set<Int>()

  // Back and Forward always have a page to go to. The other trips come anywhere among them.
  var trips: List<Trip> = [:visit, :visit, :back, :back, :forward, :visit, :back, :back, :forward]
  for trip in [Trip.reload, :hide, :lose_gpu, :reload] {
    trips.insert(rng.below(trips.size + 1), trip)
  }

  for step, trip in trips {
    // Each has a frame of light from another moment, so that no two are alike.
    number = step + 1
    wait(frame_time * step)
    finish_lit(tab)
    stored.push((number, stored_bytes(tab, number)))
    if stored.size == 12 {
      _ = stored.remove(stored.find_where(it => not kept.has(it.0)) else panic("few are kept"))
    }

    if rng.chance(0.5) {
      chosen = stored[rng.below(stored.size)].0
      press_keep_on(tab, chosen)
      if kept.has(chosen) { _ = kept.swap_remove(chosen) } else { kept.add(chosen) }
    }

    take_trip(tab, trip, 10 + step)
    numbers = stored.map(it => it.0)
    expect contents_of(tab) == (numbers + [number + 1], numbers.filter(it => kept.has(it)))
    expect numbers_stored(tab) == numbers and stored.all(it => stored_bytes(tab, it.0) == it.1)
  }
}
