// The canvas that the bench is drawn on, and the pointer that works it.
import browser
import ./captions { Captions }
import ./keys
import ./lab
import ./physics/plane { Vector, vector }
import ./picture/marks
import ./picture/sawing
import ./picture/scene
import ./picture/scenery
import ./picture/strokes { Pen }
import ./progress

// The pointer that's at work. Any other, such as a second finger, is ignored.
var pointer: Int? = none

pub view Stage() {
  <div class="stage">
    <canvas aria-hidden="true" on.mount={await keep_scenery_painted(element)}></canvas>
    <canvas
      id="bench"
      class.marking={lab.tool != :hand}
      tabindex="0"
      role="application"
      aria-label="The magnet and the metal. The arrow keys move a cursor, and Space presses or lets go."
      on.keydown={keys.steer(event)}
      on.blur={keys.put_cursor_away()}
      on.mount={await animate(element)}
      on.pointerdown={press(event)}
      on.pointermove={if event.id == @pointer { lab.move(place_of(event)) }}
      on.pointerup={if event.id == @pointer { release() }}
      on.pointercancel={if event.id == @pointer { cancel() }}
    ></canvas>
    <Captions/>
  </div>
}

fn press(event: PointerEvent) {
  if event.button != 0 or (@pointer is some(other) and other != event.id) { return }
  @pointer = event.id
  keys.put_cursor_away()
  lab.press(place_of(event))
}

fn release() {
  @pointer = none
  lab.release()
}

fn cancel() {
  @pointer = none
  lab.cancel()
}

// A button that's let go in another window is never reported.
task cancel_on_leaving {
  loop {
    await Window.wait_for(["blur"])
    cancel()
  }
}

fn place_of(event: PointerEvent) -> Vector {
  vector(event.x, event.y) * (scenery.size.x / event.width)
}

fn animate(canvas: HTMLCanvasElement) {
  pen = canvas.get_context("2d") else return
  var last_frame = await Window.next_frame()
  loop {
    now = await Window.next_frame()

    // A hidden tab gets no frames, so a long gap counts as a short one.
    lab.advance(min(now - last_frame, 50.0) / 1000.0)
    last_frame = now
    progress.check()
    _ = fit(canvas, pen)
    draw(pen)
  }
}

fn draw(pen: Pen) {
  scene.draw(pen, lab.station, lab.clock)
  for mess in lab.debris { sawing.draw_debris(pen, mess) }

  if lab.marked is some(line) {
    if lab.tool == :solder {
      marks.draw_solder_band(pen, line)
    } else {
      marks.draw_saw_line(pen, line)
    }
  }

  if keys.cursor is some(place) { scene.draw_cursor(pen, place) }
}

// The scenery never moves, so it has a canvas of its own, behind the bench's.
fn keep_scenery_painted(canvas: HTMLCanvasElement) {
  pen = canvas.get_context("2d") else return
  loop {
    if fit(canvas, pen) { scenery.draw(pen) }
    _ = await Window.next_frame()
  }
}

// Gives the canvas a pixel for each of the screen's, and has the pen measure in millimeters. It
// returns true if that wiped the canvas.
fn fit(canvas: HTMLCanvasElement, pen: Pen) -> Bool {
  pixels = F64(canvas.client_width) * min(window.device_pixel_ratio, 2.0)
  width = pixels.round().to_int_clamped(1, 2400)
  scale = F64(width) / scenery.size.x
  height = (scenery.size.y * scale).round().to_int_clamped(1, 2400)
  if canvas.width == width and canvas.height == height { return false }
  canvas.width = width
  canvas.height = height
  pen.scale(scale, scale)
  pen.line_cap = :round
  pen.line_join = :round
  true
}
