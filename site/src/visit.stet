// Back and Forward may resume a page that has been left, which knows nothing of later visits. So it
// stores nothing more, even if it was about to, and makes way for a fresh one.
import browser

pub var is_over = false

task reload_on_return {
  window.on_pagehide(_ => @is_over = true)
  window.on_pageshow(event => if event.persisted { Nav.reload() })
}
