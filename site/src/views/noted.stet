// Her observations at a glance, in the order that she made them.
import icons { Icon }
import ../notebook
import ../rules/field_tests { Reading }
import ../rules/notes { Notes }

pub view NotedSoFar() {
  <section class="noted-so-far" aria-label="Noted so far" tabindex="-1">
    if notebook.notes != Notes() {
      <header>
        <strong>"Noted so far, on a {notebook.notes.surface.name} surface"</strong>
        <button class="small" on.click={notebook.start_over()}>"Start over"</button>
      </header>
      for reading in notebook.notes.readings { <Chip reading={reading}/> }
    }
  </section>
}

view Chip(reading: Reading) {
  live text = "{reading.test.label}: {reading.label.lower_ascii()}"

  <button
    class="plain note"
    class.ignored={not notebook.notes.trusts(reading.test)}
    aria-label="Withdraw {@text}"
    on.click={notebook.choose(:untried(reading.test))}
  >
    {@text}<Icon name={icons.x}/>
  </button>
}
