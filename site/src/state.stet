// What the page knows, and the ways in which the viewer can change it.
import shading { Vec2 }
import extra/gestures { Motion }
import widgets/toasts
import ./camera { Camera }
import ./game { Game }
import ./rules/climate { Dryness }
import ./rules/elephant { Elephant }
import ./rules/herd { Herd }
import ./rules/tap { Tap }
import ./scene/focus { Focus }
import ./tool { Tool }
import ./story/names

// On this land most families meet the first drought with an elder who remembers, and one doesn't.
pub const first_seed = 9446
const ticks_per_second = 60.0

pub table Speed | factor: Int | label: Str {
  paused        | 0           | "Pause"
  walking       | 1           | "Walking pace"
  years         | 4           | "Watch the years"
  decades       | 16          | "Watch the decades"
}

// The world isn't kept on the GPU, so it goes on if the browser takes that away for a while.
pub var game = Game(first_seed)
pub var camera = Camera()

pub var speed: Speed = if Window.matches_media("(prefers-reduced-motion: reduce)") {
  :paused
} else {
  :walking
}

pub var focus = Focus {}
pub var is_following = false
pub var is_middle_marked = false
pub var shows_reckoning = false
var unspent_ticks = 0.25

pub fn advance(seconds: F64) {
  @unspent_ticks += seconds * ticks_per_second * F64(@speed.factor)
  while @unspent_ticks >= 1.0 {
    @game.step()
    @unspent_ticks -= 1.0
  }

  if @speed != :paused { @game.world.animate(F32(seconds)) }
  @game.world.settle(F32(seconds))
  keep_up_with_chosen(seconds)
}

pub fn resize(width: F64, height: F64) {
  if (width, height) != (@camera.width, @camera.height) { @camera.resize(width, height) }
}

// The viewer can zoom in while following an elephant, but dragging or zooming out lets her go.
pub fn move_camera(motion: Motion) {
  if motion.scale <= 1.0 { @is_following = false }
  @camera.follow(motion)
}

pub fn zoom_by(scale: F64) {
  move_camera(Motion { x: @camera.width / 2.0, y: @camera.height / 2.0, scale })
}

pub fn set_speed(speed: Speed) { @speed = speed }

pub fn start_over() {
  @game = Game(Random.below(1_000_000))
  choose(none)
}

// ## The rain

// `ahead` is 0 for next year.
pub fn plan_year(ahead: Int, dryness: Dryness) {
  @game.world.savanna.set_year(next_year() + ahead, dryness)
}

pub fn plan_drought() { @game.world.savanna.plan_drought(next_year()) }

pub fn plan_good_years() { @game.world.savanna.plan_good_years() }

fn next_year() -> Int { @game.world.savanna.today().year + 1 }

// ## The reckoning

pub fn show_reckoning() { @shows_reckoning = true }

pub fn toggle_reckoning() {
  @shows_reckoning = not @shows_reckoning
  if not @shows_reckoning { Window.focus("reckoning-button") }
}

pub fn try_again() {
  @game.try_again()
  @speed = :paused
  choose(none)
}

// ## The chosen elephant

pub fn chosen() -> (Herd, Elephant)? { @game.world.savanna.find(try @focus.chosen) }

pub fn choose(id: Int?) {
  @focus.chosen = id
  if id is none { @is_following = false }
}

pub fn choose_the_oldest() {
  choose(@game.world.savanna.elephants().min_by(elephant => elephant.born)?.id)
}

pub fn toggle_following() {
  @is_following = not @is_following and @focus.chosen is not none
}

fn keep_up_with_chosen(seconds: F64) {
  walker = @game.world.cast.walkers.get(@focus.chosen else return) else return choose(none)
  if @is_following { @camera.approach(walker.middle(), min(seconds * 3.0, 1.0)) }
}

// ## The pointer and the keys

pub fn set_tool(tool: Tool) { @focus.tool = tool }

pub fn point_at(at: Vec2) { (@focus.pointer, @is_middle_marked) = (at, false) }

pub fn stop_pointing() { @focus.pointer = none }

pub fn mark_middle() { @is_middle_marked = true }

// The keys use a tool in the middle of the view, so while that's marked it stands in for the
// pointer.
pub fn shown_focus() -> Focus {
  if @is_middle_marked { Focus { ..@focus, pointer: @camera.middle() } } else { @focus }
}

pub fn use_tool(at: Vec2) {
  act = @focus.tool.act else return choose(@game.world.cast.near(at))
  place = @focus.tool.site_near(@game.world.savanna.country, at) else return
  @game.apply(Tap(act, place))
  name = names.of_well(@game.world.savanna.country, place)
  toasts.show("You {act.past_tense} {name}. {who_remembers(place)}")
}

pub live can_undo = @game.world.savanna.tap_to_undo() is not none

pub fn undo() {
  tap = @game.world.savanna.tap_to_undo() else return
  name = names.of_well(@game.world.savanna.country, tap.place)
  @game.undo()
  match tap.act {
    :dig => toasts.show("You took back digging {name}. It's {what_is_at(tap.place)} again.")
    :fill => toasts.show("You took back filling {name}. It's open again.")
  }
}

fn what_is_at(place: Size) -> Text {
  country = @game.world.savanna.country
  if country.well_at(place) is none { return "bare ground" }
  if country.is_filled(place) { "filled" } else { names.of_well(country, place) }
}

fn who_remembers(place: Size) -> Text {
  elephants = @game.world.savanna.elephants()
  match elephants.count(member => member.beads.any(bead => bead.place == place)) {
    0 => "No elephant remembers it."
    1 => "One elephant remembers it."
    count => "{count} elephants remember it."
  }
}
