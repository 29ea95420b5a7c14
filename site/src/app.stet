import router
import site
import widgets/dialog
import widgets/toasts
import widgets/tooltips
import ./double_taps { DoubleTapGuard }
import ./drawing/hatching { Hatchings }
import ./notebook
import ./views/focus { restore_focus }
import ./views/log { LogScreen }
import ./views/register { Register }
import ./views/sheet { SheetScreen }

const config = site.Config {
  base: "./",
  offline: site.Offline { routes: ["", "index.html"], files: ["icon.svg"] },
}

// The harm would be for one slip to lose a day's stations, since Undo lasts only ten seconds. The
// claim is here so that it covers every handler on the page, and any that's added later.
claim before notebook.new_traverse() { dialog.confirm returned true }

view Page() {
  live opened = router.query("unit")
  live is_away = @opened is not none or router.query("page") == "log"
  var has_been_away = false

  task keep_her_place {
    restart on @is_away

    if @is_away { @has_been_away = true } else if @has_been_away { await restore_focus() }
  }

  <DoubleTapGuard/>
  <Hatchings/>
  <dialog.ConfirmDialog/>
  <toasts.ToastList/>
  <tooltips.Tooltips/>

  // The register stays behind a sheet or the log, so that she comes back to it as she left it.
  <div hidden={@is_away}><Register/></div>
  if @opened is some(code) {
    <SheetScreen key={code} code={code}/>
  } else if @is_away {
    <LogScreen/>
  }
}
