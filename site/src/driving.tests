// Steps that the page tests share.
import test_tabs { BrowserTab, css, open_tab }

pub fn open_console() -> BrowserTab { open_tab("/") }

pub fn clock_text(tab: BrowserTab) -> Text { tab.texts(css(".clock")).join("") }
pub fn head_count(tab: BrowserTab) -> List<Text> { tab.texts(css(".head-count dd")) }
