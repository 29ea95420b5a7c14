// The main screen, where an outcrop is narrowed down.
import ../district/catalog
import ../drawing/cross_section { CrossSection }
import ../notebook
import ./advice { Advice }
import ./candidates { Candidates }
import ./facets { Facets }
import ./kit { Kit }
import ./noted { NotedSoFar }

pub view Register() {
  <main class="register">
    <title>"Outcrop Identification Register"</title>
    <header class="masthead">
      <div>
        <p class="eyebrow">"Geological Survey of the Wyndrow District"</p>
        <h1>"Outcrop Identification Register"</h1>
      </div>
      <p class="lede">
        "Which unit are you standing on? Note what you can see, and the register names the test that best splits what's left."
      </p>
    </header>
    <CrossSection units={catalog.units} candidates={notebook.candidates}/>
    <div class="desk">
      <Facets/>
      <div class="guide">
        <Advice/>
        <NotedSoFar/>
        <Kit/>
      </div>
      <Candidates/>
    </div>
  </main>
}
