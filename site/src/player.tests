// Helpers that play the page as a person would.
import test_tabs { BrowserTab, css, open_tab, wait }

pub const switch = "Flip the switch on"

pub fn is_lit(tab: BrowserTab) -> Bool { tab.count(css(".bulb.lit")) == 1 }

// The rounds played, the points and the times caught.
pub fn scoreboard(tab: BrowserTab) -> List<Text> { tab.texts(css(".scoreboard dd")) }

// A page whose first wait has just begun.
pub fn open_awake() -> BrowserTab {
  tab = open_tab("/")
  tab.press("space")
  wait(1200ms)
  tab
}
