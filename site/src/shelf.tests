import test_tabs { BrowserTab, css, open_blank_tab, open_tab, role, wait }
import ./geometry { Vec2, vec2, vec3 }
import ./helpers { altered, moved }
import ./impact { Flash }
import ./page_helpers {
  Pointer, choose_file, choose_moon, chosen_ground, counts, middle_of, open_for, open_undrawn,
  show_shelf,
}
import ./shapes { Shape }
import ./spin { Spin }
import ./swarm { Grain }
import ./world { SavedWorld }

with test_tabs

// With no GPU the moon stands still, but the keys and the shelf work, and a test is far quicker.
fn open_shelf(browser: Str = "tab") -> BrowserTab {
  tab = open_tab("/", browser)
  tab.set_frame_rate(15)
  show_shelf(tab)
  tab
}

fn notice(tab: BrowserTab) -> Text { tab.texts(css(".notice")).join("") }

fn last_download(tab: BrowserTab) -> test_tabs.TestFile {
  tab.downloads().last() else panic("nothing was downloaded")
}

fn download_present(tab: BrowserTab) {
  tab.click("Download the present moon")
  wait(200ms)
}

// The present moon's file. The shelf has to be open.
fn present(tab: BrowserTab) -> List<u8> {
  download_present(tab)
  last_download(tab).body
}

test "the shelf lets go of a press, stops the moon, and takes the keys for the name" {
  set_time_limit(10m)
  tab = open_undrawn()
  tab.press("x")
  wait(500ms)
  show_shelf(tab)
  expect tab.is_focused("Name")
  before = counts(tab)
  for key in ["s", "p", "g", "3", "x", "k", "right", "ctrl+z"] { tab.press(key) }
  tab.type("Name", "Sp1x pk")
  wait(1s)
  expect counts(tab) == before and before.1 > 3000

  // The file has the scoopful, and opens only because none of it is held.
  expect moon_file.read(present(tab)).moon.rubble.flying.size == before.1
  expect last_download(tab).name == "Sp1x pk.moon"
  tab.press("escape")
  expect tab.attribute("Scoop", "aria-pressed") == "true"
  expect tab.is_visible("Pause") and not tab.is_checked("Slopes")
  expect chosen_ground(tab) == "Gravel"
  wait(1s)
  expect counts(tab).1 < before.1
}

test "looking at the shelf and downloading don't put the seasons off, or add to Undo" {
  set_time_limit(10m)
  tab = open_undrawn()
  tab.click("Shelf")
  expect not tab.is_focused("Name") and not present(tab).is_empty()
  wait(3s)
  tab.click("Close")
  expect tab.is_disabled("Undo") and tab.count(css(".season")) == 0
  wait(2s)
  expect tab.count(css(".season")) == 1
}

test "a name that's too long is refused, and a blank one is filled in" {
  tab = open_shelf()
  tab.type("Name", "o".repeat(41))
  tab.click("Download the present moon")
  expect notice(tab) == "A name can have up to 40 characters." and tab.downloads().is_empty()
  tab.type("Name", "  ")
  expect not present(tab).is_empty()
  expect last_download(tab).name == "Unnamed moon.moon" and notice(tab) == ""
}

test "each bad file is refused with its reason and changes nothing, and then a good one opens" {
  set_time_limit(10m)
  tab = open_tab("/")
  tab.set_frame_rate(15)
  wait(100ms)
  for key in ["3", "x"] { tab.press(key) }
  show_shelf(tab)
  struck = present(tab)
  for (name, contents, reason) in [
    ("empty", List<u8>(), "It isn't a moon."),
    ("cat.png", concat([[0x89], "PNG\r\n\u{1a}\n"]), "It isn't a moon."),
    ("half", concat([struck[..struck.size / 2]]), "It isn't a whole moon."),
    (
      "more",
      altered(struck, (edit saved) => saved.moon.rubble.escaped += 1),
      "don't add up to 300,000",
    ),
    (
      "hollow",
      altered(struck, (edit saved) => saved.moon.rubble.piles[0] = -1),
      "less than nothing",
    ),
    ("fast", altered(struck, (edit saved) => saved.moon.spin = Spin(5.0)), "Its spin"),
    ("nowhere", altered(struck, (edit saved) => lose_place(edit saved)), "a flying grain"),
  ] {
    choose_file(tab, name, contents)
    expect notice(tab).starts_with("“{name}” wasn't opened.") and notice(tab).contains(reason)
  }

  tab.click("Close")
  show_shelf(tab)
  expect present(tab) == struck
  clover = moon_file.write(World(:clover, 4))
  choose_file(tab, "good", clover)
  expect tab.count(role(:dialog)) == 0
  show_shelf(tab)
  expect present(tab) == clover

  // Undo goes back over the good file, and then straight over the strike.
  for flying in [moon_file.read(struck).moon.rubble.flying.size, 0] {
    tab.click("Close")
    tab.press("ctrl+z")
    show_shelf(tab)
    expect moon_file.read(present(tab)).moon.rubble.flying.size == flying
  }
}

fn lose_place(edit saved: SavedWorld) {
  var grain = saved.moon.rubble.flying.get(0)
  grain.at.x = F64.nan()
  saved.moon.rubble.flying.set(0, grain)
}

fn keep(tab: BrowserTab, name: Str) {
  tab.type("Name", name)
  tab.click("Keep")
  wait(300ms)
}

fn names(tab: BrowserTab) -> List<Text> { tab.texts(css(".shelf li strong")) }

// Rows are counted from 1.
fn click_in_row(tab: BrowserTab, row: Int, button: Str) {
  tab.click(css(".shelf li:nth-child({row}) button", text: button))
  wait(200ms)
}

fn answer(tab: BrowserTab, button: Str) {
  tab.click(css("dialog.confirm button", text: button))
  wait(200ms)
}

fn kept_files(tab: BrowserTab) -> List<List<u8>> {
  rows = names(tab).size
  for row in 1..=rows { click_in_row(tab, row, "Download") }
  last_files(tab, rows)
}

// Each look at the downloads fetches all of them, so a long test looks seldom.
fn last_files(tab: BrowserTab, count: Int) -> List<List<u8>> {
  files = tab.downloads()
  files[files.size - count..].map(file => file.body)
}

// Changes the spin, so that the next moon that's kept differs from the last.
fn nudge(tab: BrowserTab, key: Str) {
  tab.click("Close")
  tab.press(key)
  show_shelf(tab)
}

test "kept moons are listed newest first with their grains and day, and Delete asks first" {
  set_time_limit(5m)
  tab = open_shelf()
  expect tab.is_visible("No moons are kept here yet.")
  potato = present(tab)
  keep(tab, "a/b: <i>?")
  expect notice(tab) == "Kept “a/b: <i>?”." and present(tab) == potato
  nudge(tab, "left")
  tab.type("Name", "Slower")
  tab.press("enter")
  wait(300ms)
  grains = World(:potato, 1).moon.rubble.piles.sum().with_commas()
  expect tab.texts(css(".shelf .words")) == [
    "Slower {grains} grains on the moon One day: 3 h 38 min",
    "a/b: <i>? {grains} grains on the moon One day: 3 h 29 min",
  ]

  tab.click("Download Slower")
  expect last_download(tab).name == "Slower.moon"
  click_in_row(tab, 1, "Delete")
  expect tab.is_visible("Delete “Slower”?")
  answer(tab, "Cancel")
  tab.press_in("Delete Slower", "enter")
  tab.press("escape")
  expect names(tab).size == 2
  click_in_row(tab, 1, "Delete")
  answer(tab, "Delete")
  expect kept_files(tab) == [potato]

  click_in_row(tab, 1, "Open")
  expect tab.count(role(:dialog)) == 0
  show_shelf(tab)
  expect present(tab) == potato
}

test "two tabs share twelve places, and a full shelf or a full browser loses no moon" {
  set_time_limit(20m)
  (one, other) = (open_shelf(), open_shelf())
  var worlds = [World(:potato, 1), World(:potato, 1)], newest_first = List<List<u8>>()
  for _ in 0..6 {
    for k, (tab, key, change) in [(one, "left", -0.02), (other, "right", 0.02)] {
      nudge(tab, key)
      keep(tab, "")
      worlds[k].obey(:nudge_spin(change))
      newest_first.insert(0, moon_file.write(worlds[k]))
    }
  }

  expect names(one).size == 12
  for tab in [one, other] {
    tab.reload()
    show_shelf(tab)
    expect names(tab).size == 12 and names(tab).all(name => name == "Unnamed moon")
  }

  keep(one, "Thirteenth")
  expect notice(one).starts_with("The shelf is full")
  expect moon_file.read(present(one)).moon.spin.rate == 0.5
  expect kept_files(one) == newest_first

  click_in_row(one, 5, "Delete")
  answer(one, "Delete")
  newest_first.remove(4)
  one.set_storage_full(true)
  keep(one, "Too much")
  expect notice(one).starts_with("This browser won't store any more.")
  expect names(other).size == 11 and names(one).size == 11
  for row in 1..=11 {
    click_in_row(one, row, "Open")
    show_shelf(one)
    download_present(one)
  }

  expect last_files(one, 11) == newest_first
}

test "a kept moon that can't be read says so and can be deleted, and the others still open" {
  set_time_limit(5m)
  tab = open_shelf()
  potato = present(tab)
  keep(tab, "Good")
  tab.store_file("moon/0000000002 cut", potato[..potato.size / 2])
  wait(300ms)
  expect tab.texts(css(".shelf li .danger")) == ["This moon can't be read."]
  expect tab.is_disabled(css(".shelf li:nth-child(1) button", text: "Open"))

  click_in_row(tab, 2, "Open")
  expect tab.count(role(:dialog)) == 0
  show_shelf(tab)
  click_in_row(tab, 1, "Delete")
  answer(tab, "Delete")
  expect names(tab) == ["Good"]
}

test "a moon is kept even if the shelf is closed at once" {
  tab = open_shelf()
  tab.press("enter")
  tab.press("escape")
  show_shelf(tab)
  expect names(tab) == ["Unnamed moon"]
}

// Whether a row's picture shows rock, at each of 64 places.
fn outline(tab: BrowserTab, row: Int) -> List<Bool> {
  picture = css(".shelf li:nth-child({row}) canvas")
  List.filled_by(64, k => tab.color_at(picture, F64(k % 8 * 8 + 4), F64(k / 8 * 8 + 4)).r > 40)
}

test "on any phone the four shapes' pictures differ, and every row's buttons can be reached" {
  set_time_limit(10m)
  tab = open_blank_tab()
  tab.add_touch_screen()
  tab.set_frame_rate(15)
  tab.visit("/")
  show_shelf(tab)
  for shape in Shape.all {
    choose_file(tab, shape.name, moon_file.write(World(shape, 1)))
    show_shelf(tab)
    keep(tab, if shape is :ball { "W".repeat(40) } else { shape.label })
  }

  outlines = List.filled_by(4, row => outline(tab, row + 1))
  for later in 0..4 {
    for earlier in 0..later {
      expect List
          .filled_by(64, k => outlines[earlier][k] != outlines[later][k])
          .count(is_so => is_so)
        > 5
    }
  }

  for (width, height) in [(780, 360), (667, 375), (390, 780), (320, 640)] {
    tab.resize(width, height)
    box = tab.bounding_box(css(".shelf"))
    expect box.x >= 0.0 and box.x + box.width <= F64(width)
    expect box.y >= 0.0 and box.y + box.height <= F64(height)
    expect not tab.overflows_horizontally(css(".shelf"))
    buttons = tab.bounding_boxes(css(".shelf li button"))
    expect buttons.size == 12
    expect buttons.all(button => box.x <= button.x <= box.x + box.width - button.width)

    // The oldest is the last row, and Delete is its last button.
    tab.tap("Delete Potato")
    answer(tab, "Cancel")
  }

  tab.tap("Open Potato")
  wait(200ms)
  expect tab.count(role(:dialog)) == 0
}

// The present moon's file, after it has played for ten seconds. It has to be paused.
fn ten_seconds_on(tab: BrowserTab) -> List<u8> {
  tab.press("p")
  wait(10s)
  tab.press("p")
  show_shelf(tab)
  present(tab)
}

test "a crowded moon comes back after a reload, or in another browser, and goes on just the same" {
  set_time_limit(20m)
  tab = open_undrawn()
  tab.type("Spin", "0.9")
  wait(10s)
  tab.press("p")
  before = counts(tab)
  expect before.1 == 30_000
  show_shelf(tab)
  keep(tab, "Sp1x pk")
  tab.click("Download Sp1x pk")
  file = last_download(tab)
  tab.click("Close")
  first_time = ten_seconds_on(tab)

  tab.reload()
  wait(200ms)
  tab.press("p")
  show_shelf(tab)
  click_in_row(tab, 1, "Open")
  expect counts(tab) == before and tab.is_enabled("Undo")
  expect ten_seconds_on(tab) == first_time
  tab.close()

  elsewhere = open_undrawn("elsewhere")
  elsewhere.press("p")
  show_shelf(elsewhere)
  choose_file(elsewhere, file.name, file.body)
  expect counts(elsewhere) == before
  expect ten_seconds_on(elsewhere) == first_time
  expect elsewhere.is_visible("No moons are kept here yet.")
}

test "the page draws and plays a file that's at the limits, and can undo it" {
  set_time_limit(10m)
  tab = open_undrawn()
  tab.click("Slopes")
  show_shelf(tab)
  before = counts(tab)
  extreme = altered(present(tab), (edit saved) => {
    saved.moon.rubble.piles.fill(0)
    saved.moon.rubble.piles[0] = 299_998
    saved.moon.rubble.escaped = 0
    for at in [vec3(0, 0, 0), vec3(1e9, -1e9, 1e9)] {
      saved.moon.rubble.flying.push(Grain { at, velocity: at, look: 1.0 })
    }

    saved.moon.mass.center = vec2(1e9, 0)
    saved.flashes = [Flash { at: vec2(0, 1e9), radius: 1.0 }]
    (saved.time, saved.view_radius) = (1e9, 160.0)
  })

  choose_file(tab, "extreme", extreme)
  tab.set_gpu_drawing(true)
  expect counts(tab).0 >= 299_998
  tab.set_gpu_drawing(false)
  tab.press("p")
  tab.click("Undo")
  expect counts(tab) == before
}

// The present moon, as its file has it.
fn present_moon(tab: BrowserTab) -> Moon {
  show_shelf(tab)
  body = moon_file.read(present(tab)).moon
  tab.click("Close")
  body
}

test "choosing Sand for a paused clover changes only its grip, and the slides begin on Play" {
  set_time_limit(20m)
  tab = open_undrawn()
  choose_moon(tab, "Clover")
  for time in [10s, 10s, 10s, 5s] {
    tab.type("Spin", "0.01")
    tab.type("Spin", "0")
    wait(time)
  }

  tab.press("p")
  expect tab.texts(css(".mood")) == ["At rest"]
  resting = present_moon(tab)
  tab.click("Sand")
  wait(1s)
  expect chosen_ground(tab) == "Sand" and tab.is_visible("Play")
  on_sand = present_moon(tab)
  expect on_sand.rubble.piles == resting.rubble.piles and on_sand.spin == resting.spin
  expect on_sand.ground.patches == resting.ground.patches and on_sand.ground.kind == :sand

  tab.click("Play")
  wait(1s)
  expect tab.texts(css(".mood")) == ["Landslides"]
  expect moved(resting.rubble.piles, present_moon(tab).rubble.piles) > 500
}

test "a kept moon brings its ground back to the toolbar, and New moon then keeps that" {
  set_time_limit(10m)
  tab = open_undrawn()
  tab.click("Boulders")
  show_shelf(tab)
  keep(tab, "Steep")
  tab.reload()
  wait(200ms)
  tab.click("Sand")
  show_shelf(tab)
  click_in_row(tab, 1, "Open")
  expect chosen_ground(tab) == "Boulders"
  choose_moon(tab, "Ball")
  expect chosen_ground(tab) == "Boulders" and present_moon(tab).ground.kind == :boulders

  for _ in 0..2 { tab.click("Undo") }
  expect chosen_ground(tab) == "Sand"
}

fn place_of_open(tab: BrowserTab, row: Int) -> Vec2 {
  middle_of(tab, css(".shelf li:nth-child({row}) button", text: "Open"))
}

test "a double click on Open only opens the moon, and a second later each click strikes it" {
  set_time_limit(20m)
  pointer = each(Pointer.all)
  tab = open_for(pointer)
  for key in ["p", "3"] { tab.press(key) }
  show_shelf(tab)
  for _ in 0..4 { keep(tab, "") }
  kept_file = present(tab)
  nudge(tab, "left")
  earlier_file = present(tab)
  for row in 1..=4 {
    at = place_of_open(tab, row)
    for _ in 0..2 {
      pointer.click(tab, at)
      wait(200ms)
    }

    expect tab.is_visible("Play") and tab.count(role(:dialog)) == 0
    show_shelf(tab)
    download_present(tab)
    nudge(tab, "ctrl+z")
    download_present(tab)
  }

  expect last_files(tab, 8).chunks(2).all(pair => pair == [kept_file, earlier_file])
  pointer.click(tab, place_of_open(tab, 4))
  wait(1s)
  for strikes in 1..=2 {
    pointer.click(tab, middle_of(tab, css("main > canvas")))
    wait(60ms)
    expect counts(tab).1 > strikes * 2500
  }
}

// The moon, and all that the toolbar shows.
fn moon_and_toolbar(tab: BrowserTab) -> List<Text> {
  wait(1s)
  tab.texts(css(".readout dd, .toolbar [aria-pressed=true], .key, dialog, [role=menu]"))
    + ["{tab.is_visible("Play")}"]
}

// A hand seldom comes down on the very same spot.
fn double_click(tab: BrowserTab, pointer: Pointer, at: Vec2, gap: Duration) {
  pointer.click(tab, at)
  wait(gap)
  pointer.click(tab, at + if pointer is :finger { vec2(12, 5) } else { vec2(2, 1) })
}

test "no double click that closes a dialog or picks from a menu goes on to press the scene" {
  set_time_limit(20m)
  pointer = each(Pointer.all)
  tab = open_for(pointer)
  for key in ["p", "3"] { tab.press(key) }
  show_shelf(tab)
  keep(tab, "Kept")
  tab.press("escape")
  for (opener, closer) in [
    ("Shelf", some("Open Kept")),
    ("Shelf", some("Close")),
    ("Shelf", none),
    ("About", some("Close")),
    ("New moon", some("Ball")),
  ] {
    for gap in [100ms, 480ms, 500ms] {
      tab.click(opener)
      wait(1s)
      if closer is some(button) { tab.focus(button) }
      at = closer.map(button => middle_of(tab, button)) else vec2(100, 400)
      double_click(tab, pointer, at, gap)
      wait(1s)
      if gap < 500ms {
        expect tab.is_visible("Play") and counts(tab).1 == 0 and not tab.is_visible("Ball")
        continue
      }

      // Half a second makes it a press of its own. On a phone, About's Close is over New moon.
      if opener == "Shelf" { expect tab.is_visible("Pause") }
      if opener == "About" and pointer is :finger {
        expect tab.is_visible("Ball")
        tab.press("escape")
      }

      if tab.is_visible("Pause") {
        for key in ["p", "ctrl+z"] { tab.press(key) }
      }
    }
  }
}

test "a double click on an Open that's over the toolbar uses no control there" {
  set_time_limit(20m)
  pointer = each(Pointer.all)
  tab = open_for(pointer)
  tab.resize(390, 780)
  tab.press("p")
  show_shelf(tab)
  for _ in 0..7 { keep(tab, "") }
  tab.press("escape")
  before = moon_and_toolbar(tab)
  for control in ["Strike", css(".spin input"), "New moon"] {
    height = middle_of(tab, control).y
    show_shelf(tab)
    tab.scroll_by(css(".shelf"), 0.0, place_of_open(tab, 6).y - height)
    wait(1s)
    at = place_of_open(tab, 6)
    expect (at.y - height).abs() < 2.0
    double_click(tab, pointer, at, 200ms)
    expect moon_and_toolbar(tab) == before
  }
}
