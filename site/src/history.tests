// The tab's Back and Forward bring a page back as it was left, as most browsers' do.
import test_tabs { BrowserTab, wait }
import ./helpers {
  Seen, contents_of, finish_lit, finish_photograph, from_to, leaf_through, look_at_shown,
  open_undrawn, press_keep_on, wait_for_eruption,
}

with test_tabs

fn look_through(tab: BrowserTab) -> List<Seen> { leaf_through(tab, () => look_at_shown(tab)) }

test "Back and Forward are later visits, with every stored photograph and the choices made since" {
  set_time_limit(12m)
  tab = open_undrawn()
  finish_photograph(tab)
  wait(3s)
  tab.visit("/?seed=7")
  wait_for_eruption(tab)
  for _ in 2..=4 { finish_lit(tab) }
  press_keep_on(tab, 3)
  before = look_through(tab)
  wait(3s)

  tab.back()
  wait_for_eruption(tab)
  expect tab.address() == "/?seed=3"
  expect contents_of(tab) == (from_to(1, 5), [3]) and look_through(tab) == before

  finish_lit(tab)
  press_keep_on(tab, 3)
  wait(3s)
  tab.forward()
  for _ in 0..2 {
    wait_for_eruption(tab)
    expect tab.address() == "/?seed=7" and contents_of(tab) == (from_to(1, 6), [])
    after = look_through(tab)
    expect after.all(seen => seen.notes == [])
    expect after[..4].map(seen => seen.file) == before.map(seen => seen.file)
    tab.reload()
  }
}
