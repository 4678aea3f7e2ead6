// The steps that page tests share, and the parts of the page that they read back.
import json
import test_tabs { BrowserTab, css, open_blank_tab, open_tab, wait }
import ./model/cabinet { Cabinet }
import ./model/chain { Chain }

// Opens the page with this chain already saved. A test's clock starts on Monday 1 March 2027.
pub fn open_with(chain: Chain, zone: Str = "UTC") -> BrowserTab {
  tab = open_blank_tab()
  tab.set_time_zone(zone)
  tab.store(:local, "chains", json.encode(Cabinet(chain)))
  tab.visit("/")
  tab
}

// The clock starts at 9 in the morning in UTC, which is 11 at night in this zone. So midnight is an
// hour away, and a test needn't sit through fifteen hours of the page's timers to reach it.
pub fn open_late_at_night(chain: Chain) -> BrowserTab {
  open_with(chain, zone: "Pacific/Kiritimati")
}

// The page looks at the clock once a minute.
pub fn wait_past_midnight() { wait(61m) }

pub fn choose(tab: BrowserTab, item: Str) {
  tab.click(css(".chain-menu"))
  tab.click(item)
}

pub fn enter(tab: BrowserTab, name: Str, field: Str, typed: Str) {
  tab.click("Edit {name}")
  tab.type(css(field), typed)
  tab.click("Save")
}

// Chain details has to be open. This uses the keyboard, and doesn't save.
pub fn move_last_up(tab: BrowserTab) {
  tab.focus(css("dialog li:last-of-type button"))
  for key in ["space", "up", "space"] { tab.press(key) }
}

pub fn downloaded(tab: BrowserTab) -> List<u8> {
  choose(tab, "Download as a file")
  tab.downloads()[0].body
}

pub fn choose_file(tab: BrowserTab, contents: [u8]) {
  tab.add_file("chain.json", "application/json", contents)
  tab.type("Chain file", "chain.json")
}

// Opens a file in a browser that shares no storage with the other tabs.
pub fn open_as_colleague(contents: [u8]) -> BrowserTab {
  tab = open_tab("/", browser: "colleague")
  choose_file(tab, contents)
  tab
}

pub fn saved_chain(tab: BrowserTab) -> Chain? {
  (try json.try_decode<Cabinet>(try tab.stored(:local, "chains"))).matters[0].chain
}

pub fn headline(tab: BrowserTab) -> Text { tab.texts(css("h1")).join("") }

pub fn explanation(tab: BrowserTab) -> Text { tab.texts(css("hgroup p")).join("") }

pub fn dates(tab: BrowserTab) -> List<Text> { tab.texts(css(".street .tag")) }

pub fn pins(tab: BrowserTab) -> List<Text> { tab.texts(css(".street [aria-pressed=true]")) }

pub fn names(tab: BrowserTab) -> List<Text> { tab.texts(css(".street strong")) }

pub fn payments(tab: BrowserTab) -> List<Text> { tab.texts(css(".payments tbody tr:has(td + td)")) }

pub fn shortfalls(tab: BrowserTab) -> List<Text> { tab.texts(css(".shortfall")) }

pub fn reasons(tab: BrowserTab) -> List<Text> { tab.texts(css(".hindrance")) }

pub fn asks_shown(tab: BrowserTab) -> List<Text> { tab.texts(css(".request p")) }
