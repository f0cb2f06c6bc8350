// A page test keeps a twin of the page's world, which tells it where to look in the picture.
import shading { Vec2 }
import test_tabs { BrowserTab, TestColor, css, open_blank_tab, wait }
import ./camera { Camera }
import ./state
import ./world { World }

pub data Page { tab: BrowserTab, twin: World, camera: Camera }

const frames_per_second = 5
const frame_time = 1s / frames_per_second

pub fn open_page(width: Int = 1000, height: Int = 680, has_touch_screen: Bool = false) -> Page {
  tab = open_blank_tab()
  tab.add_gpu()
  if has_touch_screen { tab.add_touch_screen() }
  tab.resize(width, height)
  tab.set_frame_rate(frames_per_second)
  tab.set_gpu_drawing(false)
  tab.visit("/")

  // The page has drawn its first short frame by now. Each later wait holds a whole number of them.
  wait(100ms)
  var twin = World(state.first_seed)
  pass_frame(edit twin, 100ms)

  canvas = tab.bounding_box(css("canvas"))
  var camera = Camera()
  camera.resize(canvas.width, canvas.height)
  Page { tab, twin, camera }
}

// Lets time pass for the page and its twin.
pub fn Page.run(edit self, time: Duration) {
  wait(time)
  for _ in 0..time.ms() / frame_time.ms() { pass_frame(edit @twin, frame_time) }
}

fn pass_frame(edit twin: World, time: Duration) {
  for _ in 0..time.ms() * 60 / 1000 { twin.step() }
  twin.animate(F32(time.ms()) / 1000)
  twin.settle(F32(time.ms()) / 1000)
}

// Drawing in software is slow, so frames are only drawn when a test is about to look.
pub fn Page.draw(edit self) {
  @tab.set_gpu_drawing(true)
  @run(frame_time * 2)
  @tab.set_gpu_drawing(false)
}

pub fn Page.tap(self, point: Vec2) {
  (x, y) = @camera.pixel_of(point)
  @tab.point_at(css("canvas"), x, y)
  @tab.pointer_down()
  @tab.pointer_up()
}

pub fn Page.color_at(self, point: Vec2) -> TestColor {
  (x, y) = @camera.pixel_of(point)
  @tab.color_at(css("canvas"), x, y)
}

// Runs at the speed that this key picks, and pauses soon after the year has begun.
pub fn run_to(tab: BrowserTab, year: Int, key: Str = "3") {
  tab.press(key)
  while tab.texts(css(".date h2")) != ["Year {year}"] { wait(200ms) }
  tab.press("p")
}

pub fn try_again(tab: BrowserTab) {
  tab.click("Try again")
  tab.click("Go back")
}

// Paused at the year's start, with the panel closed, since the plain is narrower while it's open.
pub fn go_to_year_54(tab: BrowserTab) {
  run_to(tab, 55)
  tab.press("r")
  try_again(tab)
  tab.press("r")
  wait(1s)
}

// Began, newcomers, died of thirst, died of age, and living.
pub fn totals(tab: BrowserTab) -> Text { tab.texts(css(".current .totals dd")).join(" ") }

pub fn is_green(color: TestColor) -> Bool { color.g > color.r + 10 and color.g > color.b + 30 }

pub fn is_earth(color: TestColor) -> Bool { color.r > color.g + 10 and color.g > color.b + 15 }

pub fn is_water(color: TestColor) -> Bool { color.b > color.r + 40 and color.b > 120 }

pub fn is_pale(color: TestColor) -> Bool { color.r > 205 and color.g > 180 and color.b > 125 }

pub fn is_gray(color: TestColor) -> Bool {
  max(color.r, max(color.g, color.b)) - min(color.r, min(color.g, color.b)) < 32
}

pub fn is_red(color: TestColor) -> Bool { color.r > color.g + 80 and color.r > color.b + 80 }

// Leaves are a deeper green than grass.
pub fn is_leaf(color: TestColor) -> Bool { color.g > color.r + 30 and color.g > color.b + 15 }
