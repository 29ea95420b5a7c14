// The main screen, where an outcrop is narrowed down.
import ../district/catalog
import ../drawing/cross_section { CrossSection }
import ../findings
import ../notebook
import ../wording
import ./advice { Advice }
import ./candidates { Candidates }
import ./facets { Facets }
import ./kit { Kit }
import ./noted { NotedSoFar }
import ./practice { Practice, visit_new_outcrop }
import ./stations { Stations }

pub view Register() {
  <main class="register">
    <header class="masthead">
      <div>
        <p class="eyebrow">"Geological Survey of the Wyndrow District"</p>
        <h1>"Outcrop Identification Register"</h1>
      </div>
      <p class="lede">
        "Which unit are you standing on? Note what you can see, and the register names the test that best splits what's left."
      </p>
      <button class.primary={notebook.practice is none} on.click={visit_new_outcrop()}>
        if notebook.practice is none {
          "Try a practice outcrop"
        } else {
          "Another practice outcrop"
        }
      </button>
    </header>
    <CrossSection units={catalog.units} candidates={findings.candidates}/>
    if notebook.station is some(station) { <Stations open={station}/> }
    if notebook.practice is some(outcrop) {
      <Practice key={notebook.practice_seed} outcrop={outcrop}/>
    }
    <div class="desk">
      <Facets/>
      <div class="guide">
        <Advice/>
        <NotedSoFar/>
        <Kit/>
      </div>
      <Candidates/>
    </div>
    <JumpBar/>
  </main>
}

// On a phone the three parts are stacked, so this keeps the tally in view and each part in reach.
view JumpBar() {
  <nav class="jump-bar" aria-label="Parts of the register">
    <button class="ghost" on.click={jump_to("advice")}>
      if findings.candidates.is_empty() { <span class="danger">"Recheck"</span> } else { "Advice" }
    </button>
    <button class="ghost" on.click={jump_to("observations")}>"Observe"</button>
    <button class="ghost" on.click={jump_to("candidates")}>
      <strong>{wording.tally(findings.candidates.size, catalog.units.size)}</strong>
    </button>
  </nav>
}

fn jump_to(part: Str) {
  Window.focus(part)
  Window.scroll_to(part)
}
