// What any test needs to open the page, to work it and to read it.
import shading { Vec2 }
import test_tabs { BrowserTab, TestColor, css, open_blank_tab, wait }
import ./camera { Camera, camera_of }
import ./state
import ./world { World }
import ./world_helpers { place_of }

// ## The parts of the page

pub const canvas = css("canvas")
pub const card = css("#card")
pub const name_on_card = css("#card h2")
pub const panel = css(".reckoning")
pub const chart = css(".plan .bars")
pub const messages = css(".toasts")
pub const well_names = css(".labels .well")

// ## Opening it

// `twin` is a second world, kept in step with the page's, which tells a test where to look in the
// picture.
pub data Page { tab: BrowserTab, twin: World, camera: Camera }

const frames_per_second = 5
const frame_time = 1s / frames_per_second

fn blank_tab(width: Int, height: Int, has_touch_screen: Bool) -> BrowserTab {
  tab = open_blank_tab()
  if has_touch_screen { tab.add_touch_screen() }
  tab.resize(width, height)
  tab
}

// This is much quicker, but there's no picture and the years don't pass.
pub fn open_without_gpu(
  width: Int = 1000,
  height: Int = 680,
  has_touch_screen: Bool = false,
) -> BrowserTab {
  tab = blank_tab(width, height, has_touch_screen)
  tab.visit("/")
  tab
}

// It has yet to visit the page.
pub fn blank_tab_with_gpu(
  width: Int = 1000,
  height: Int = 680,
  has_touch_screen: Bool = false,
) -> BrowserTab {
  tab = blank_tab(width, height, has_touch_screen)
  tab.add_gpu()
  tab.set_frame_rate(frames_per_second)
  tab.set_gpu_drawing(false)
  tab
}

pub fn open_page(width: Int = 1000, height: Int = 680, has_touch_screen: Bool = false) -> Page {
  tab = blank_tab_with_gpu(width, height, has_touch_screen)
  tab.visit("/")

  // The page has drawn its first short frame by now. Each later wait holds a whole number of them.
  wait(100ms)
  var twin = World(state.first_seed)
  pass_frame(edit twin, 100ms)

  plain = tab.bounding_box(canvas)
  Page { tab, twin, camera: camera_of(plain.width, plain.height) }
}

// Paused at the year's start, with the panel closed, since the plain is narrower while it's open.
// The twin stays as the land opened.
pub fn open_page_in_year_54(
  width: Int = 1000,
  height: Int = 680,
  has_touch_screen: Bool = false,
) -> Page {
  page = open_page(width, height, has_touch_screen)
  watch_until(page.tab, 55)
  page.tab.press("r")
  try_again(page.tab)
  page.tab.press("r")
  wait(1s)
  page
}

// ## Working it

// Lets time pass for the page and its twin.
pub fn Page.run(edit self, time: Duration) {
  wait(time)
  for _ in 0..time.ms() / frame_time.ms() { pass_frame(edit @twin, frame_time) }
}

fn pass_frame(edit twin: World, time: Duration) {
  for _ in 0..time.ms() * 60 / 1000 { twin.step() }
  twin.animate(F32(time.ms()) / 1000)
  twin.settle(F32(time.ms()) / 1000)
}

// Drawing in software is slow, so frames are only drawn when a test is about to look.
pub fn Page.draw(edit self) {
  @tab.set_gpu_drawing(true)
  @run(frame_time * 2)
  @tab.set_gpu_drawing(false)
}

pub fn Page.tap(self, point: Vec2) {
  (x, y) = @camera.pixel_of(point)
  @tab.point_at(canvas, x, y)
  @tab.pointer_down()
  @tab.pointer_up()
}

// Picks a tool, and uses it on the well that had this name as the land opened.
pub fn Page.use(self, tool: Str, well: Str) {
  @tab.click(tool)
  @tap(@twin.savanna.country.land.places[place_of(@twin, well)])
}

// Runs at the speed that this key picks, and pauses soon after the year has begun.
pub fn watch_until(tab: BrowserTab, year: Int, key: Str = "3") {
  tab.press(key)
  while tab.texts(css(".date h2")) != ["Year {year}"] { wait(200ms) }
  tab.press("p")
}

pub fn try_again(tab: BrowserTab) {
  tab.click("Try again")
  tab.click("Go back")
}

// ## Reading it

// The year and its weather, as the controls show them.
pub fn date(tab: BrowserTab) -> List<Text> { tab.texts(css(".date h2, .date .weather")) }

pub fn is_pressed(tab: BrowserTab, button: Str) -> Bool {
  tab.attribute(button, "aria-pressed") == "true"
}

pub fn Page.place_near(self, point: Vec2) -> Vec2 {
  land = @twin.savanna.country.land
  land.places[land.nearest_place(point)]
}

// Began, newcomers, died of thirst, died of age, and living.
pub fn totals(tab: BrowserTab) -> Text { tab.texts(css(".current .totals dd")).join(" ") }

// What the open panel says that the viewer dug and filled.
pub fn taps_told(tab: BrowserTab) -> Text { tab.texts(css(".current > .note")).last() else "" }

pub fn Page.color_at(self, point: Vec2) -> TestColor {
  (x, y) = @camera.pixel_of(point)
  @tab.color_at(canvas, x, y)
}

pub fn is_green(color: TestColor) -> Bool { color.g > color.r + 10 and color.g > color.b + 30 }

pub fn is_earth(color: TestColor) -> Bool { color.r > color.g + 10 and color.g > color.b + 15 }

pub fn is_water(color: TestColor) -> Bool { color.b > color.r + 40 and color.b > 120 }

pub fn is_pale(color: TestColor) -> Bool { color.r > 205 and color.g > 180 and color.b > 125 }

pub fn is_gray(color: TestColor) -> Bool {
  max(color.r, max(color.g, color.b)) - min(color.r, min(color.g, color.b)) < 32
}

pub fn is_red(color: TestColor) -> Bool { color.r > color.g + 80 and color.r > color.b + 80 }

// Leaves are a deeper green than grass.
pub fn is_leaf(color: TestColor) -> Bool { color.g > color.r + 30 and color.g > color.b + 15 }
