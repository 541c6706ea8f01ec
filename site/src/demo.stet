// Until the player does something, the page swings and stirs the magnet by itself.
import browser
import ./lab
import ./physics/plane { Vector, turned, vector }

var is_showing = true

// The listeners capture, so that the demo has let go before the player takes hold.
task notice_the_player {
  window.on_pointerdown(_ => stop(), capture: true)
  window.on_keydown(_ => stop(), capture: true)
  window.on_click(_ => stop(), capture: true)
  document.on_focusin(_ => stop(), capture: true)
  await until not @is_showing
}

pub fn stop() {
  if @is_showing { lab.cancel() }
  @is_showing = false
}

task show_off {
  run while @is_showing

  while not Window.matches_media("(prefers-reduced-motion: reduce)") {
    await sleep(2500ms)
    await stir(6.0)
    lab.launch(:for_show)
  }
}

fn stir(seconds: F64) {
  began = lab.clock
  lab.hold_for_show(hand_place(0.0))
  while lab.clock < began + seconds {
    _ = await Window.next_frame()
    lab.move(hand_place(lab.clock - began))
  }
}

fn hand_place(seconds: F64) -> Vector {
  vector(232.0, 216.0) + turned(vector(46.0, 0.0), -2.6 * seconds)
}
