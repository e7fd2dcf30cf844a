// Takes the pointer for the slider inside it, which keeps its look and its keys. The browser's own
// slider jumps to a finger that may be about to scroll, and of two that share a line, a finger
// can't take one past where they meet.

// A finger that goes this many pixels sideways is dragging.
const slack = 6.0

// `is_drag` outlasts the press, since the click that follows a drag isn't a tap.
data Press { id: Int, x: F64, y: F64, is_down: Bool = true, is_drag: Bool = false }

// The handlers are given a share of the line, which is `inset` pixels short of each end. After a
// grab come some slides, and then a drop or a cancel.
pub view Track(
  inset: F64,
  children: view(),
  on.grab: F64,
  on.slide: F64,
  on.drop,
  on.cancel,
  ...div,
) {
  var press = Press { id: 0, x: 0.0, y: 0.0, is_down: false }

  fn share_at(x: F64, width: F64) -> F64 { ((x - inset) / (width - 2.0 * inset)).clamp(0.0, 1.0) }

  fn grab(event: PointerEvent) {
    @press.is_drag = true
    on.grab(share_at(@press.x, event.width))
    on.slide(share_at(event.x, event.width))
  }

  fn begin(event: PointerEvent) {
    if event.button != 0 or @press.is_down { return }
    @press = Press { id: event.id, x: event.x, y: event.y }
    if not (event.touch or event.pen) { grab(event) }
  }

  fn follow(event: PointerEvent) {
    if not @press.is_down or event.id != @press.id { return }
    if @press.is_drag {
      on.slide(share_at(event.x, event.width))
    } else if (event.x - @press.x).abs() > max(slack, (event.y - @press.y).abs()) {
      grab(event)
    }
  }

  fn end(event: PointerEvent, is_canceled: Bool) {
    if not @press.is_down or event.id != @press.id { return }
    @press.is_down = false
    if not @press.is_drag { return }
    if is_canceled { on.cancel() } else { on.drop() }
  }

  // A tap is heard as a click, since there's none for a touch that only stops the page coasting.
  fn tap(event: PointerEvent) {
    if @press.is_drag or not event.target_is_self { return }
    grab(event)
    on.drop()
  }

  <div
    class="track"
    role="presentation"
    on.pointerdown={begin(event)}
    on.pointermove={follow(event)}
    on.pointerup={end(event, false)}
    on.pointercancel={end(event, true)}
    on.click={tap(event)}
    on.mousedown={event.prevent_default()}
    ...
  >
    children()
  </div>
}
