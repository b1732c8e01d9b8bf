// The choice of incident or file, what the person on call is told about an incident, and its
// answer.
import icons { Icon }
import widgets/dialog
import widgets/tabs
import ../session/sources { Tab }
import ../traffic/incidents { Incident, Script }

pub view SourceTabs() {
  var picked: Tab? = none
  live offered = Incident.all.map(it => Tab.incident(it))
    + if sources.file is some(opened) { [Tab.file(opened.id)] } else { [] }

  live selected: Tab = match sources.subject {
    :incident(scenario) => :incident(scenario.incident)
    :file(opened) => :file(opened.id)
    :missing_file(id) => :file(id)
  }

  // A held arrow passes over the tabs faster than they can be opened, so one is opened in a frame.
  task open_picked {
    run while @picked is not none

    _ = await Window.next_frame()
    if @picked.take() is some(tab) and tab != @selected { sources.open(tab) }
  }

  <tabs.Tabs
    id="incidents"
    aria-label="Incidents"
    items={@offered}
    selected={@picked else @selected}
    on.select={@picked = value}
  >
    view label(tab) {
      match tab {
        :incident(incident) => "{incident.title}"
        :file(id) => <span class="file-name" title={id.name}>{id.name}</span>
      }
    }
  </tabs.Tabs>
}

pub view Briefing(incident: Incident, script: Script) {
  var is_revealed = false

  // Back can change the incident under the dialog, which mustn't give away another answer.
  task hide_answer {
    restart on script.answer

    @is_revealed = false
  }

  <header>
    <h2 class="brief">{incident.alert}</h2>
    <div class="actions">
      if incident == :mystery {
        <button class="small ghost" on.click={sources.open(:incident(:mystery))}>
          <Icon name={icons.dices}/>"New mystery"
        </button>
      }
      <button class="small ghost" on.click={@is_revealed = true}>
        <Icon name={icons.lightbulb}/>"Reveal the cause"
      </button>
    </div>
  </header>
  if @is_revealed {
    <dialog.Dialog aria-label="What really happened" on.close={@is_revealed = false}>
      <div class="stack">
        <h2>"What really happened"</h2>
        <p>{script.answer}</p>
        <footer>
          <button class="primary" on.click={@is_revealed = false}>"Back to the map"</button>
        </footer>
      </div>
    </dialog.Dialog>
  }
}
