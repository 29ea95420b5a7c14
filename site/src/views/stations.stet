// The controls that open, label, add, insert and remove the stations of her traverse.
import widgets/dialog
import ../links
import ../notebook
import ../rules/notes { Notes }
import ../rules/traverse { Station, Traverse }
import ./focus { return_focus_to }
import ./storage_trouble { StorageTrouble }

pub view Stations(open: Station) {
  <section id="stations" aria-label="Stations">
    <h2 id="open-station" tabindex="-1" aria-live="polite">"Station {open.number}"</h2>
    <label>
      "Open"
      <select
        aria-label="Open station"
        value={open.number}
        on.change={notebook.open_station(value)}
      >
        for station in notebook.traverse.stations {
          <option value="{station.number}">{name_of(station)}</option>
        }
      </select>
    </label>
    <label class="naming">
      "Label"
      <input
        key={open.number}
        placeholder="Optional"
        value={open.label}
        on.input={notebook.set_label(value)}
      />
    </label>
    <div class="row">
      <button class="small" on.click={notebook.add_station()}>"Next station"</button>
      <button class="small" on.click={notebook.insert_station()}>"Insert station"</button>

      // Each station has its own button, so that a double click can't remove two.
      <button
        key={open.number}
        class="small"
        disabled={notebook.traverse.stations.size == 1}
        on.click={
          notebook.remove_station()
          Window.focus("open-station")
        }
      >
        "Remove station"
      </button>
      <NewTraverse/>
      <a
        id="link-log"
        class="button small"
        href={links.log()}
        on.click={return_focus_to("#link-log")}
      >
        "Traverse log"
      </a>
    </div>
  </section>
  <StorageTrouble/>
}

view NewTraverse() {
  var is_asking = false
  live count = notebook.traverse.stations.size
  live is_new = notebook.traverse == Traverse(Notes())

  // Another tab may add or remove stations before she answers.
  task ask {
    run while @is_asking
    restart on @count, @is_new

    is_accepted = not @is_new
      and await dialog.confirm(
        "Begin a new traverse?",
        detail: "{@count.with_noun("station", "stations")} would go, with all that you noted there.",
        accept: "Clear the traverse",
        is_destructive: true,
      )
    @is_asking = false
    if is_accepted { notebook.new_traverse() }
  }

  <button class="small" on.click={@is_asking = true}>"New traverse"</button>
}

fn name_of(station: Station) -> Text {
  if station.label.is_blank() {
    "Station {station.number}"
  } else {
    "Station {station.number} · {station.label}"
  }
}
