import test_tabs { BrowserTab, TestColor, css, open_blank_tab, open_tab, wait }

with test_tabs

// In this window the moon's center is at (400, 310), and at first a cell is five pixels wide.
fn open_moon() -> BrowserTab {
  tab = open_blank_tab()
  tab.add_gpu()
  tab.resize(800, 620)
  tab.set_frame_rate(15)
  tab.visit("/")
  watch(tab, 100ms)
  tab
}

// The GPU is drawn in software, so only the last frames of a wait are drawn.
fn watch(tab: BrowserTab, time: Duration) {
  tab.set_gpu_drawing(false)
  wait(time)
  tab.set_gpu_drawing(true)
  wait(140ms)
}

fn color(tab: BrowserTab, x: Int, y: Int) -> TestColor {
  tab.color_at(css("canvas"), F64(x), F64(y))
}

test "the moon is a rusty oval, lit from the left" {
  set_time_limit(3m)
  tab = open_moon()
  (day, night) = (color(tab, 270, 290), color(tab, 530, 360))
  expect day.r > 80 and day.r > day.b + 20
  expect night.r < 60
  expect color(tab, 400, 150).r < 50
}

test "the moon is drawn again after the GPU is lost" {
  set_time_limit(3m)
  tab = open_moon()
  tab.lose_gpu(missing_for: 1s)
  watch(tab, 3s)
  expect color(tab, 360, 290).r > 80
}

test "a browser without WebGPU is told so" {
  tab = open_tab("/")
  wait(100ms)
  expect tab.is_visible("This page needs a browser with WebGPU.")
}
