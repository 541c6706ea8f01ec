// Working the page from the keyboard.
import widgets/shortcuts { Command }
import ./lab { Tool }
import ./physics/magnet { room }
import ./physics/plane { Vector, vector, zero }
import ./physics/sheet { cell_size }

pub type Action = launch | hand | saw | solder | undo | freeze | slow | cancel

pub const commands: List<Command<Action>> = [
  Command { id: :launch, label: "Swing, drop or slide the magnet", keys: "g" },
  Command { id: :hand, label: "Use the hand", keys: "h" },
  Command { id: :saw, label: "Use the saw", keys: "s" },
  Command { id: :solder, label: "Use the solder", keys: "j" },
  Command { id: :cancel, label: "Give up a line", keys: "escape" },
  Command { id: :undo, label: "Undo", keys: "mod+z" },
  Command { id: :freeze, label: "Freeze time", keys: "f" },
  Command { id: :slow, label: "Slow motion", keys: "m" },
]

var listener = shortcuts.Listener()

// The arrow keys move this in place of a pointer. It's none until they're used.
pub var cursor: Vector? = none

pub fn run_shortcut(event: KeyEvent) {
  action = @listener.press(event, commands) else return
  if event.repeat { return }
  match action {
    :launch => lab.launch(:by_player)
    :hand => lab.choose_tool(:hand)
    :saw => lab.choose_tool(:saw)
    :solder => lab.choose_tool(:solder)
    :cancel => lab.cancel()
    :undo => lab.undo()
    :freeze => lab.toggle_frozen()
    :slow => lab.toggle_slow()
  }
}

// This hears the keys while the bench has the focus.
pub fn steer(event: KeyEvent) {
  place = @cursor else lab.station.bench.magnet.motion.place
  if direction_of(event.key) is some(direction) {
    moved = (place + direction * stride(lab.tool, event.shift)).max(zero).min(room)
    @cursor = moved
    lab.move(moved)
  } else if event.key is " " | "Enter" {
    @cursor = place
    if not event.repeat { press_or_release(place) }
  } else {
    return
  }

  event.prevent_default()
}

// In millimeters. A line has to be able to stop at every seam, and the hand to go fast.
table stride(tool: Tool, has_shift: Bool) -> F64 {
  _               | true  => 32.0
  :hand           | false => 8.0
  :saw or :solder | false => cell_size
}

table direction_of(key: Str) -> Vector? {
  "ArrowLeft"  => vector(-1.0, 0.0)
  "ArrowRight" => vector(1.0, 0.0)
  "ArrowUp"    => vector(0.0, -1.0)
  "ArrowDown"  => vector(0.0, 1.0)
  else         => none
}

fn press_or_release(place: Vector) {
  if lab.is_in_gesture { lab.release() } else { lab.press(place) }
}

// Ends whatever the keys were doing on the bench, as when it loses the focus.
pub fn put_cursor_away() {
  if @cursor is not none { lab.cancel() }
  @cursor = none
}
