// The ways from the register to a unit's sheet.
import router
import ../links
import ../rules/unit { Unit }
import ./focus { return_focus_to }

// Each of these has at most one link to a unit.
pub type Place = list | advice | answer

pub view SheetLink(unit: Unit, place: Place, children: view(), ...a) {
  live id: HtmlName = "link-{place.name}-{unit.code}"

  <a id={@id} href={links.sheet(unit)} on.click={return_focus_to("#{@id}")} ...>children()</a>
}

pub fn open_without_link(unit: Unit) {
  return_focus_to(none)
  router.push(links.sheet(unit))
}
