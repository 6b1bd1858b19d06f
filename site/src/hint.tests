import test_tabs { BrowserTab, css, wait }
import ./dice { Dice }
import ./geometry { vec2 }
import ./moon_file
import ./page_helpers { Pointer, choose_file, grains, open_drawn, open_for, point }

// What's true for a few frames in a row.
data Spell { tool: Tool, has_gravel: Bool, waits: Bool, frames: u8, frame_ms: u8 }

test "in any pour a wording lasts a second, and a wait is told of within one" (
  spells: List<Spell>,
) {
  var hint = Hint(), now = Clock.monotonic(), shown_for = 1s
  var waiting_since: MonotonicTime? = none
  for spell in spells {
    for _ in 0..spell.frames {
      gap = Duration.from_ms(spell.frame_ms)
      now += gap
      shown_for += gap
      waiting_since = if spell.waits { waiting_since else now } else { none }
      before = hint.wording
      hint.update(spell.tool, spell.has_gravel, if spell.waits { :waiting } else { :pouring }, now)
      if hint.wording != before { expect replace(edit shown_for, 0s) >= 1s }
      if waiting_since is some(start) and now - start >= 1s { expect hint.wording == :sky_full }
    }
  }

  hint.update(:pour, true, :not_pouring, now)
  expect hint.wording == :pour
}

fn hint_shown(tab: BrowserTab) -> Text { tab.texts(css(".hint"))[0] }

test "outside a pour, the hint follows each tool at once, even during a pause" with test_tabs {
  set_time_limit(10m)
  tab = open_for(:mouse)
  tab.press("p")
  for (key, words) in [
    ("3", "Tap the moon to blast a crater"),
    ("2", "Hold on the moon to pour"),
    ("1", "Hold on the moon to scoop it"),
  ] {
    tab.press(key)
    expect hint_shown(tab).starts_with(words)
    wait(200ms)
    expect hint_shown(tab).starts_with(words)
  }
}

test "the hint says that the sky is full only while pouring into orbit waits" with test_tabs {
  set_time_limit(10m)
  tab = open_drawn()
  tab.click("New moon")
  tab.click("Ball")
  tab.type("Spin", "0.2")
  tab.click("Pour")
  point(tab, 0, 0)
  tab.pointer_down()
  point(tab, 0, -252)
  wait(7s)
  expect tab.has_text(css(".hint"), "Hold on the moon to pour")
  wait(9s)
  expect grains(tab, "in-flight") == 20_000 and tab.has_text(css(".hint"), "The sky is full.")

  point(tab, 0, 0)
  wait(200ms)
  expect grains(tab, "in-flight") > 20_000
    and tab.has_text(css(".hint"), "Hold on the moon to pour")

  point(tab, 0, -252)
  wait(1s)
  expect tab.has_text(css(".hint"), "The sky is full.")
  tab.pointer_up()
  wait(200ms)
  expect tab.has_text(css(".hint"), "Hold on the moon to pour")
}

// Presses Pour on the middle of a slow ball, and moves 50 cells to the right.
fn pouring_into_orbit() -> BrowserTab {
  tab = open_for(:mouse)
  for key in ["p", "2", "k"] { tab.press(key) }
  choose_file(tab, "ball", moon_file.write(World(:ball, 1)))
  tab.type("Spin", "0.2")
  Pointer.mouse.press(tab, middle)
  Pointer.mouse.move(tab, in_orbit)
  tab
}

const middle = vec2(640, 360)
const in_orbit = vec2(640.0 + 50.0 * 360.0 / 56.0, 360)

test "in 40 seconds of pouring into a full sky, the hint never changes twice within a second"
    with test_tabs {
  set_time_limit(20m)
  tab = pouring_into_orbit()
  var last = hint_shown(tab), changed_at = 0s
  for tick in 1..=400 {
    wait(100ms)
    (shown, time) = (hint_shown(tab), 100ms * tick)
    if time == 9s { expect shown.starts_with("The sky is full.") }
    if shown != last {
      expect time - changed_at >= 1s
      (last, changed_at) = (shown, time)
    }
  }

  Pointer.mouse.lift(tab)
  wait(100ms)
  expect not hint_shown(tab).starts_with("The sky is full.")
}

test "whatever is done during a pour, each wording lasts a second, and a long wait is told of"
    with test_tabs {
  set_time_limit(20m)
  tab = pouring_into_orbit()
  wait(7s)
  var dice = Dice(u16(each(0..2))), last = hint_shown(tab), shown_for = 7s
  for turn in 1..=24 {
    // The sky is full by now, so the pour waits in orbit, and goes on over the moon.
    is_long_wait = turn % 8 == 0
    Pointer.mouse.move(tab, if is_long_wait or dice.roll() < 0.5 { in_orbit } else { middle })
    if dice.roll() < 0.3 { tab.press("{1 + dice.below(3)}") }
    for tick in 0..=(if is_long_wait { 11 } else { 1 + dice.below(3) }) {
      // A key can change the hint at once.
      gap = if tick == 0 { 0s } else { 100ms }
      wait(gap)
      shown_for += gap
      shown = hint_shown(tab)
      if shown != last {
        expect shown_for >= 1s
        (last, shown_for) = (shown, 0s)
      }
    }

    if is_long_wait { expect last.starts_with("The sky is full.") }
  }
}
