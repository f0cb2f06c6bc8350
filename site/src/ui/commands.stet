// The keyboard's shortcuts.
import widgets/shortcuts { Command }
import ../state { Speed }
import ../tool { Tool }

pub type Action =
  | pause
  | speed(Speed)
  | tool(Tool)
  | use_tool
  | undo
  | drought
  | good_years
  | oldest
  | follow
  | reckoning
  | close

pub live all: List<Command<Action>> = [
  Command { id: :pause, label: "Pause or go on", keys: "p" },
  Command { id: :speed(:walking), label: "Walking pace", keys: "1" },
  Command { id: :speed(:years), label: "Watch the years", keys: "2" },
  Command { id: :speed(:decades), label: "Watch the decades", keys: "3" },
  Command { id: :drought, label: "Send a drought", keys: "s" },
  Command { id: :good_years, label: "Send good years", keys: "g" },
  Command { id: :tool(:look), label: "Look", keys: "l" },
  Command { id: :tool(:dig), label: "Dig", keys: "d" },
  Command { id: :tool(:fill), label: "Fill", keys: "f" },
  Command { id: :use_tool, label: "Use the tool in the middle of the view", keys: "u" },
  Command { id: :undo, label: "Undo the latest dig or fill", keys: "z" },
  Command { id: :oldest, label: "Find the oldest", keys: "o" },
  Command { id: :follow, label: "Follow the chosen elephant", keys: "c" },
  Command { id: :reckoning, label: "Open or close the reckoning", keys: "r" },
  Command { id: :close, label: "Close her card, or else the reckoning", keys: "escape" },
]

pub fn run(action: Action) {
  match action {
    :pause => state.set_speed(if state.speed == :paused { :walking } else { :paused })
    :speed(speed) => state.set_speed(speed)
    :tool(tool) => state.set_tool(tool)
    :use_tool => state.use_tool(state.camera.middle())
    :undo => state.undo()
    :drought => state.plan_drought()
    :good_years => state.plan_good_years()
    :oldest => state.choose_the_oldest()
    :follow => state.toggle_following()
    :reckoning => state.toggle_reckoning()
    :close if state.focus.chosen is none and state.shows_reckoning => state.toggle_reckoning()
    :close => state.choose(none)
  }
}
