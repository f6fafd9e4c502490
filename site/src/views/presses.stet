// Whether a button or a switch is being held down.
import browser

pub var is_pressing = false

fn begin_press(event: MouseEvent) {
  control = event.target?.as<Element>()?.closest("button, label")
  @is_pressing = event.button == 0 and control is not none
}

task watch_presses {
  // A finger moves the focus after its pointer events, between two mouse events. A button that's
  // off only has the pointer events.
  window.on_pointerdown(event => begin_press(event))
  window.on_mousedown(event => begin_press(event))
  window.on_pointerup(_ => @is_pressing = false)
  window.on_mouseup(_ => @is_pressing = false)
  window.on_pointercancel(_ => @is_pressing = false)

  // The page may never hear the end of a press that opens one of the browser's own menus.
  window.on_contextmenu(_ => @is_pressing = false)
  window.on_keydown(_ => @is_pressing = false)
}
