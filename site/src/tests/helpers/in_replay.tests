// Reading a replay.
import test_tabs { BrowserTab, css }
import ./world { number_in, only_text_of }

pub fn is_replaying(tab: BrowserTab) -> Bool { tab.count(css(".player h2")) > 0 }

// The caption of the bolt that's being replayed.
pub fn bolt_caption_of(tab: BrowserTab) -> Text { only_text_of(tab, ".player h2") }

pub fn progress_of(tab: BrowserTab) -> Int { number_in(tab.value("Progress")) }
