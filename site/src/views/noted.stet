// Her observations at a glance: any position, and then the readings in the order that she made
// them.
import icons { Icon }
import ../notebook
import ../rules/notes { Notes }
import ../rules/position { Position }
import ../wording

pub view NotedSoFar() {
  live position = notebook.station?.position else Position.unknown

  <section class="noted-so-far" aria-label="Noted so far" tabindex="-1">
    if notebook.notes != Notes() or @position != :unknown {
      <header>
        <strong>"Noted so far, on a {notebook.notes.surface.name} surface"</strong>
        <button class="small" on.click={notebook.start_over()}>"Start over"</button>
      </header>
      if @position != :unknown and notebook.previous_number is some(previous) {
        <Chip
          text="Position: {wording.lie(@position, previous).lower_ascii()}"
          on.withdraw={notebook.set_position(:unknown, previous)}
        />
      }
      for reading in notebook.notes.readings {
        <Chip
          text={wording.noted(reading)}
          is_ignored={not notebook.notes.trusts(reading.test)}
          on.withdraw={notebook.choose(:untried(reading.test))}
        />
      }
    }
  </section>
}

view Chip(text: Str, is_ignored: Bool = false, on.withdraw) {
  <button
    class="plain note"
    class.ignored={is_ignored}
    aria-label="Withdraw {text}"
    on.click={on.withdraw()}
  >
    {text}<Icon name={icons.x}/>
  </button>
}
