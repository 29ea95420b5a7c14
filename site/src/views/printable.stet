// The screen round a sheet or the log.
import icons { Icon }
import router
import ../links

pub view Printable(children: view()) {
  <main>
    <nav>
      <button class="ghost" on.click={router.return_to(links.register())}>
        <Icon name={icons.arrow_left}/>"Back to the register"
      </button>
      <button class="ghost" on.click={Window.print()}><Icon name={icons.printer}/>"Print"</button>
    </nav>
    children()
  </main>
}
