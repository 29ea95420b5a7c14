// The ways from the register to a sheet or the log, which keep the keyboard's place for when she
// comes back.
import router
import ../links
import ../rules/unit { Unit }

// Each of these has at most one link to a unit.
pub type Place = list | advice | answer

// A selector for where the focus returns, which is mostly the link by which she left the register.
var opener: Text? = none

pub view SheetLink(unit: Unit, place: Place, children: view(), ...a) {
  live id: HtmlName = "link-{place.name}-{unit.code}"

  <a id={@id} href={links.sheet(unit)} on.click={@opener = "#{@id}"} ...>children()</a>
}

pub view LogLink(children: view(), ...a) {
  <a id="link-log" href={links.log()} on.click={@opener = "#link-log"} ...>children()</a>
}

// Leaves the log for the register, with the focus on the open station's heading.
pub fn return_to_station() {
  @opener = "#open-station"
  router.return_to(links.register())
}

pub fn open_without_link(unit: Unit) {
  @opener = none
  router.push(links.sheet(unit))
}

// Her notes may have changed meanwhile, so that the link is gone, or is in a list that's shut.
pub fn restore_focus() {
  if @opener is some(link) {
    Window.focus_match(link, 0)
    await next_draw()
    if Window.find(link, "id") is [(_, true)] { return }
  }

  Window.focus("advice")
}
