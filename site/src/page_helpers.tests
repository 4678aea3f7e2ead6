import json
import test_tabs { BrowserTab, css, open_blank_tab }
import ./model/cabinet { Cabinet }
import ./model/chain { Chain }

// Opens the page with this chain already saved. A test's clock starts on Monday 1 March 2027.
pub fn open_with(chain: Chain, zone: Str = "UTC") -> BrowserTab {
  tab = open_blank_tab()
  tab.set_time_zone(zone)
  tab.store(:local, "chains", json.encode(Cabinet(chain)))
  tab.visit("/")
  tab
}

pub fn choose(tab: BrowserTab, item: Str) {
  tab.click(css(".chain-menu"))
  tab.click(item)
}

pub fn enter(tab: BrowserTab, name: Str, field: Str, typed: Str) {
  tab.click("Edit {name}")
  tab.type(css(field), typed)
  tab.click("Save")
}

pub fn saved_chain(tab: BrowserTab) -> Chain? {
  (try json.try_decode<Cabinet>(try tab.stored(:local, "chains"))).matters[0].chain
}

pub fn headline(tab: BrowserTab) -> Text { tab.texts(css("h1")).join("") }

pub fn dates(tab: BrowserTab) -> List<Text> { tab.texts(css(".street .tag")) }

pub fn pins(tab: BrowserTab) -> List<Text> { tab.texts(css(".street [aria-pressed=true]")) }

pub fn names(tab: BrowserTab) -> List<Text> { tab.texts(css(".street strong")) }

pub fn payments(tab: BrowserTab) -> List<Text> { tab.texts(css(".payments tbody tr:has(td + td)")) }
