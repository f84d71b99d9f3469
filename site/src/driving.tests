// Steps that the page tests share.
import test_tabs { BrowserTab, css, open_tab, wait }

pub fn open_console() -> BrowserTab { open_tab("/") }

pub fn clock_text(tab: BrowserTab) -> Text { tab.texts(css(".clock")).join("") }
pub fn head_count(tab: BrowserTab) -> List<Text> { tab.texts(css(".head-count dd")) }

// Runs the clock for this many minutes of the night.
pub fn run_for(tab: BrowserTab, minutes: Int) {
  tab.click("Fast")
  tab.click("Run")
  wait(50ms * minutes + 10ms)
  tab.click("Pause")
}
