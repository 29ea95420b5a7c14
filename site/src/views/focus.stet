// Keeps the keyboard's place in the register while she's at a sheet or the log.

// A selector for where the focus returns, which is mostly the link by which she left the register.
var return_place: Text? = none

// With none, the focus returns to the advice.
pub fn return_focus_to(selector: Text?) { @return_place = selector }

// Her notes may have changed meanwhile, so that the link is gone, or is in a list that's shut.
pub fn restore_focus() {
  if @return_place is some(selector) {
    Window.focus_match(selector, 0)
    await next_draw()
    if Window.find(selector, "id") is [(_, true)] { return }
  }

  Window.focus("advice")
}
