import router
import site
import widgets/toasts
import widgets/tooltips
import ./drawing/hatching { Hatchings }
import ./views/register { Register }
import ./views/sheet { SheetScreen }
import ./views/sheet_link { restore_focus }

const config = site.Config { base: "./" }

view Page() {
  live opened = router.query("unit")
  var has_seen_sheet = false

  task keep_her_place {
    restart on @opened

    if @opened is not none {
      @has_seen_sheet = true
    } else if @has_seen_sheet {
      await restore_focus()
    }
  }

  <Hatchings/>
  <toasts.ToastList/>
  <tooltips.Tooltips/>

  // The register stays behind a sheet, so that she comes back to it as she left it.
  <div hidden={@opened is not none}><Register/></div>
  if @opened is some(code) { <SheetScreen key={code} code={code}/> }
}
