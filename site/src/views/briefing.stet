// The choice of incident, what the person on call is told about it, and its answer.
import icons { Icon }
import widgets/dialog
import widgets/tabs
import ../session
import ../traffic/incidents { Incident }

pub view IncidentTabs() {
  <tabs.Tabs
    id="incidents"
    aria-label="Incidents"
    items={Incident.all}
    selected={session.incident}
    on.select={if value != session.incident { session.open_incident(value) }}
  >
    view label(incident) { {incident.title} }
  </tabs.Tabs>
}

pub view Briefing() {
  var is_revealed = false

  // Back can change the incident under the dialog, which mustn't give away another answer.
  task hide_answer {
    restart on session.script.answer

    @is_revealed = false
  }

  <header>
    <h2 class="brief">{session.incident.alert}</h2>
    <div class="actions">
      if session.incident == :mystery {
        <button class="small ghost" on.click={session.open_incident(:mystery)}>
          <Icon name={icons.dices}/>"New mystery"
        </button>
      }
      <button class="small ghost" on.click={@is_revealed = true}>
        <Icon name={icons.lightbulb}/>"Reveal the cause"
      </button>
    </div>
  </header>
  if @is_revealed {
    <dialog.Dialog aria-label="What really happened" on.close={@is_revealed = false}>
      <div class="stack">
        <h2>"What really happened"</h2>
        <p>{session.script.answer}</p>
        <footer>
          <button class="primary" on.click={@is_revealed = false}>"Back to the map"</button>
        </footer>
      </div>
    </dialog.Dialog>
  }
}
