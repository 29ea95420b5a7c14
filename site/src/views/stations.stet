// The controls that open, label, add, insert and remove the stations of her traverse.
import widgets/dialog
import ../notebook
import ../rules/notes { Notes }
import ../rules/traverse { Station, Traverse }
import ./sheet_link { LogLink }

pub view Stations(open: Station) {
  <section id="stations" aria-label="Stations">
    <h2 id="open-station" tabindex="-1" aria-live="polite">"Station {open.number}"</h2>
    <label>
      "Open"
      <select
        aria-label="Open station"
        value={open.number}
        on.change={notebook.open_station(value)}
      >
        for station in notebook.traverse.stations {
          <option value="{station.number}">{name_of(station)}</option>
        }
      </select>
    </label>
    <label class="naming">
      "Label"
      <input
        key={open.number}
        placeholder="Optional"
        value={open.label}
        on.input={notebook.set_label(value)}
      />
    </label>
    <div class="row">
      <button class="small" on.click={notebook.add_station()}>"Next station"</button>
      <button class="small" on.click={notebook.insert_station()}>"Insert station"</button>

      // Each station has its own button, so that a double click can't remove two.
      <button
        key={open.number}
        class="small"
        disabled={notebook.traverse.stations.size == 1}
        on.click={
          notebook.remove_station()
          Window.focus("open-station")
        }
      >
        "Remove station"
      </button>
      <NewTraverse/>
      <LogLink class="button small">"Traverse log"</LogLink>
    </div>
  </section>
  <StorageTrouble/>
}

view NewTraverse() {
  var is_asking = false
  live count = notebook.traverse.stations.size
  live is_new = notebook.traverse == Traverse(Notes())

  // Another tab may add or remove stations before she answers.
  task ask {
    run while @is_asking
    restart on @count, @is_new

    is_accepted = not @is_new
      and await dialog.confirm(
        "Begin a new traverse?",
        detail: "{@count.with_noun("station", "stations")} would go, with all that you noted there.",
        accept: "Clear the traverse",
        is_destructive: true,
      )
    @is_asking = false
    if is_accepted { notebook.new_traverse() }
  }

  <button class="small" on.click={@is_asking = true}>"New traverse"</button>
}

fn name_of(station: Station) -> Text {
  if station.label.is_blank() {
    "Station {station.number}"
  } else {
    "Station {station.number} · {station.label}"
  }
}

pub view StorageTrouble() {
  if notebook.is_unsaved {
    <p class="alert danger" role="alert">
      "The traverse couldn't be saved in this browser. Your latest changes will be lost if you close or reload the page."
    </p>
  } else if notebook.is_unreadable {
    <p class="alert danger" role="alert">
      "The traverse that was saved in this browser can't be read, so this is a new one."
    </p>
  }
}
