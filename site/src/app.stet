import site
import ./drawing/hatching { Hatchings }
import ./views/register { Register }

const config = site.Config { base: "./" }

view Page() {
  <Hatchings/>
  <Register/>
}
