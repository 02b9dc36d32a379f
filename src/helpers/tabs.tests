// Reads what a tab shows of the catch-up.
import test_tabs { BrowserTab, css }

pub fn headings(tab: BrowserTab) -> List<Text> { tab.texts(css("main h2")) }
pub fn listed(tab: BrowserTab) -> List<Text> { tab.texts(css(".entry a")) }
pub fn values(tab: BrowserTab) -> List<Text> { tab.texts(css(".entry dd")) }
