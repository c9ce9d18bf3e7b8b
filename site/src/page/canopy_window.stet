// The canvas, and what the pointer and the keys do on it.
import browser
import shading { Vec2, vec2 }
import extra/gestures { Motion }
import ./session

var screen: HTMLCanvasElement? = none
var pointers = gestures.Pointers.new()
var is_panning = false

// The canopy has the focus, and it wasn't the keyboard that brought it. The browser's own guess
// would ring it as the page opens, and in a drag with Shift.
var is_quietly_focused = true

task play {
  run while @screen is some(canvas)

  await session.play(canvas)
}

fn point(x: F64, y: F64) -> Vec2 { vec2(F32(x), F32(y)) }

fn press(event: PointerEvent) {
  // Once a second finger has landed, the one that's lifted last mustn't wipe.
  @is_panning = event.button != 0 or event.shift or @pointers.count() > 0
  @pointers.press(event)
  if @screen is some(canvas) { canvas.focus() }
  @is_quietly_focused = true
}

// A canvas is blurred when the viewer goes to another window too, but it keeps the page's focus.
fn blur() {
  if @screen is some(canvas) and document.active_element != canvas { @is_quietly_focused = false }
}

fn drag(event: PointerEvent) {
  motion = @pointers.move(event) else return
  if @is_panning {
    move_view(motion)
  } else {
    to = point(motion.x, motion.y)
    session.ask(:wipe(to - point(motion.dx, motion.dy), to))
  }
}

fn lift(event: PointerEvent) {
  if @pointers.lift(event) and not @is_panning {
    session.ask(:open_blossoms(point(event.x, event.y)))
  }
}

fn move_view(motion: Motion) {
  to = point(motion.x, motion.y)
  session.ask(:pull(to - point(motion.dx, motion.dy), to, F32(motion.scale)))
}

// The toolbar passes on its keys too. gestures.key would leave those to the button that has the
// focus, but none has a use for them.
pub fn press_key(event: KeyEvent) {
  canvas = @screen else return
  key = KeyEvent { ..event, target_is_self: true }
  motion = gestures.key(key, F64(canvas.client_width), F64(canvas.client_height)) else return
  event.prevent_default()
  move_view(motion)
}

pub view CanopyWindow() {
  <canvas
    role="img"
    aria-label="A forest canopy with four nests of stingless bees, and their trails of scent."
    tabindex="0"
    autofocus
    class.quiet={@is_quietly_focused}
    on.mount={@screen = element}
    on.blur={blur()}
    on.pointerdown={press(event)}
    on.pointermove={drag(event)}
    on.pointerup={lift(event)}
    on.pointercancel={@pointers.cancel(event)}
    on.wheel.prevent={move_view(gestures.wheel(event, always_zooms: true))}
    on.contextmenu.prevent={}
    on.keydown={press_key(event)}
  ></canvas>
}
