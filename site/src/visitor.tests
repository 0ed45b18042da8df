// Steps and questions that the page tests share.
import test_tabs { BrowserTab, css, open_blank_tab, wait }

pub fn garden() -> Text { css("#garden") }

// Every frame is really painted, so the tests use a small window and few frames.
pub fn arrive() -> BrowserTab {
  tab = open_blank_tab()
  tab.resize(900, 500)
  tab.set_frame_rate(4)
  tab.visit("/")
  wait(500ms)
  tab
}

pub fn here(tab: BrowserTab) -> Text { tab.texts(css("#here")).join("") }

pub fn hold(tab: BrowserTab, key: Str, time: Duration) {
  tab.key_down(key)
  wait(time)
  tab.key_up(key)
}
