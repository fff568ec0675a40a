// A button that can tell a double click's second half from a press by itself.

const double_click_ms = 500.0

// `on.press` is told whether the press is a second one. The presses are timed as well as counted,
// since not every browser counts taps.
pub view TimedButton(children: view(), on.press: Bool, ...button) {
  var last_press: F64? = none

  fn click(press: PointerEvent) {
    is_quick = @last_press is some(last) and press.time_stamp - last < double_click_ms
    @last_press = press.time_stamp
    on.press(is_quick or press.click_count > 1)
  }

  <button on.click={click(event)} ...>children()</button>
}
