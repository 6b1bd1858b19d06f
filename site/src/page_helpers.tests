import test_tabs { BrowserTab, css, open_blank_tab, wait }

pub fn grains(tab: BrowserTab, kind: Str) -> Int {
  tab.texts(css(".{kind} dd"))[0].replace(",", "").to_int() else panic("a count isn't a number")
}

// For tests that look at no pixel. Nothing is drawn, and the window is small.
pub fn open_undrawn(browser: Str = "tab") -> BrowserTab {
  tab = open_blank_tab(browser)
  tab.add_gpu()
  tab.set_gpu_drawing(false)
  tab.resize(780, 360)
  tab.set_frame_rate(15)
  tab.visit("/")
  wait(200ms)
  tab
}

pub fn choose_moon(tab: BrowserTab, shape: Str) {
  tab.click("New moon")
  tab.click(shape)
}

// The three counts, once the page has caught up.
pub fn counts(tab: BrowserTab) -> (Int, Int, Int) {
  wait(140ms)
  (grains(tab, "on-moon"), grains(tab, "in-flight"), grains(tab, "escaped"))
}

// The ground that the toolbar shows as chosen, once the page has caught up.
pub fn chosen_ground(tab: BrowserTab) -> Text {
  wait(140ms)
  tab.texts(css(".ground [aria-pressed=true]")).join(" and ")
}
