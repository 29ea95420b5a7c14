import router
import site
import widgets/toasts
import widgets/tooltips
import ./drawing/hatching { Hatchings }
import ./views/register { Register }
import ./views/sheet { SheetScreen }

const config = site.Config { base: "./" }

view Page() {
  <Hatchings/>
  <toasts.ToastList/>
  <tooltips.Tooltips/>
  if router.query("unit") is some(code) {
    <SheetScreen key={code} code={code}/>
  } else {
    <Register/>
  }
}
