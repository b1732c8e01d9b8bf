// The proposed descriptions of the box, or the reason that there are none.
import browser
import icons { Icon }
import router
import widgets/toasts
import ../finding
import ../rules/filtering { Filter }
import ../rules/group { Share, smallest_group }
import ../rules/leads { Lead }
import ../rules/search { least_gap_points }
import ../rules/selection { Selection }
import ../session/analysis
import ../session/boxing
import ../session/filters
import ../session/sources
import ../wording
import ./filter_bar { FilterButton }
import ./names { Description }

pub view LeadList() {
  <section id="leads" class="panel leads" aria-label="Leads" tabindex="-1">
    if boxing.drawn is none {
      <Welcome/>
    } else {
      <header>
        <h2>"What the box has in common"</h2>
        <div class="actions">
          <button
            class="small ghost"
            disabled={analysis.leads.is_empty()}
            data-tip="Copy the main leads, with a link to this view"
            on.click={await copy_finding()}
          >
            <Icon name={icons.clipboard_copy}/>
            "Copy"
          </button>
        </div>
      </header>
      if analysis.leads.is_empty() {
        <NoLeads inside={analysis.sides.inside.size} outside={analysis.sides.outside.size}/>
      } else {
        <ol>
          for lead in analysis.leads key lead.group.description {
            <LeadCard lead={lead}/>
          }
        </ol>
        if analysis.leads.any(lead => lead.warning() is not none) {
          <p class="timing-note">
            <Icon name={icons.clock_alert}/>
            "A value can be common in the box only because it was common at that time."
          </p>
        }
        <small>
          "Click a lead to keep only its requests. If it's the whole cause, hiding it will all but empty the box."
        </small>
      }
      if boxing.drawn is some(box) { <HiddenCount box={box}/> }
    }
  </section>
}

fn copy_finding() {
  boxing.settle()
  box = boxing.drawn else return
  text = finding.write_up(
    sources.subject,
    box,
    filters.applied,
    analysis.leads,
    "{window.origin}{router.url}",
  )
  if await Clipboard.write(text) {
    toasts.show("Copied, with a link to this view.", kind: :success)
  } else {
    toasts.show(
      "The browser wouldn't copy it. You can share the page's address instead.",
      kind: :error,
    )
  }
}

view Welcome() {
  <div class="welcome">
    <Icon name={icons.square_dashed_mouse_pointer}/>
    <h2>"Drag a box around anything odd"</h2>
    <p>
      if sources.subject is :incident(_) {
        "You're on call. The map has two hours of made-up requests, and the higher one is, the longer it took."
      } else {
        "The map has your file's requests, and the higher one is, the longer it took."
      }
    </p>
    <p>
      "Box some, and see which versions, regions, customers and endpoints set them apart from the rest."
    </p>
    if sources.subject is :incident(scenario) {
      <button class="primary" on.click={boxing.set(scenario.script.hint)}>"Draw one for me"</button>
    }
  </div>
}

view NoLeads(inside: Int, outside: Int) {
  <div class="no-leads">
    <Icon name={icons.search_x}/>
    if inside == 0 {
      <h3>"The box is empty"</h3>
      <p>"There's nothing here to describe."</p>
    } else if inside < smallest_group {
      <h3>"Only {wording.requests(inside)} in the box"</h3>
      <p>"A handful can share anything by luck. A lead needs at least {smallest_group}."</p>
    } else if outside < smallest_group {
      <h3>"Too few to compare with"</h3>
      <p>
        "That leaves {wording.requests(outside)} outside the box, and a comparison needs {smallest_group}."
      </p>
    } else {
      <h3>
        if filters.applied.is_empty() { "No leads here" } else { "No other leads" }
      </h3>
      <p>
        "A lead needs at least {smallest_group} of these requests, and a gap of {least_gap_points} points over the rest. "
        "And each of its values has to add more than chance would."
      </p>
    }
  </div>
}

// A lead is borne out if hiding it empties the box, so say how near that has come.
view HiddenCount(box: Selection) {
  live unfiltered = sources.dataset.requests.count(request => box.holds(request))
  live hidden = @unfiltered - analysis.sides.inside.size

  if @hidden > 0 {
    <p class="hidden-count">
      "The filters hide {@hidden.with_commas()} of the {wording.requests(@unfiltered)} that were in the box."
    </p>
  }
}

view LeadCard(lead: Lead) {
  group = lead.group
  name = wording.description(group.description, sources.subject)

  <li class="lead" class.looser={lead.is_looser} class.unsure={lead.warning() is not none}>
    <FilterButton filter={Filter { mode: :only, description: group.description }} class="summary">
      <strong class="description"><Description tags={group.description}/></strong>
      <span class="gap">
        if lead.is_looser { "looser, " }
        "+{wording.points(group.points())}"
      </span>
      <Matches share={group.inside} side="in the box" class="inside"/>
      <Matches share={group.outside} side="outside" class="outside"/>
      <Matches share={lead.same_minutes} side="outside in the same minutes" class="outside"/>
      if lead.warning() is some(warning) {
        <span class="timing-warning"><Icon name={icons.clock_alert}/>{warning.label}</span>
      }
    </FilterButton>
    <FilterButton
      filter={Filter { mode: :without, description: group.description }}
      class="hide"
      aria-label="Hide {name}"
    >
      <Icon name={icons.eye_off}/>
      "Hide"
    </FilterButton>
  </li>
}

view Matches(share: Share, side: Str, ...span) {
  <span class="matches" ...>
    <span class="count">"{wording.count(share)} {side}"</span>
    <span class="track"><i style.width="{share.fraction() * 100.0}%"></i></span>
    <b>{wording.percent(share)}</b>
  </span>
}
