// Reading a replay.
import test_tabs { BrowserTab, css }
import ./world { figures_of, number_in, only_text_of }

pub fn is_replaying(tab: BrowserTab) -> Bool { tab.count(css(".player h2")) > 0 }

// The caption of the bolt that's being replayed.
pub fn bolt_caption_of(tab: BrowserTab) -> Text { only_text_of(tab, ".player h2") }

pub fn progress_of(tab: BrowserTab) -> Int { number_in(tab.value("Progress")) }

// Replays the latest bolt, and returns its caption and its figures at 100. They depend on all that
// has happened to the storm, so they tell one storm from another.
pub fn latest_bolt_of(tab: BrowserTab) -> List<Text> {
  tab.press("r")
  tab.type("Progress", "100")
  [bolt_caption_of(tab)] + figures_of(tab)
}

// Seed 3 has this bolt if it's left alone.
pub const usual_bolt_four: List<Text> = [
  "Bolt 4 · to the ground · 580 of 580 grains",
  "−124,135",
  "+53,760",
  "+70,375",
  "0",
  "Field at 67% of breakdown",
]
