// A small chart for each attribute, which compares the box with the rest.
import icons { Icon }
import ../rules/filtering { Filter }
import ../rules/group { Group, Share, smallest_group }
import ../rules/listing { Others, listing, takes_pin }
import ../rules/ranking { Chart }
import ../session/analysis
import ../session/boxing
import ../session/filters
import ../session/pins
import ../session/sources
import ../wording
import ./filter_bar { FilterButton }
import ./names { hover_title }
import ./pin_field { PinField }

pub view Charts() {
  <section class="charts" aria-label="Attributes">
    <header>
      if boxing.drawn is none {
        <h2>"What the traffic is made of"</h2>
      } else {
        <h2>"Attributes, most different first"</h2>
        <p class="key">
          <span class="inside">"{analysis.sides.inside.size.with_commas()} in the box"</span>
          <span class="outside">"{analysis.sides.outside.size.with_commas()} outside"</span>
          <small>
            if analysis.sides.outside.size < smallest_group {
              "Nothing is ranked with fewer than {smallest_group} requests outside the box."
            } else {
              "Hollow bars have fewer than {smallest_group} requests in the box, and aren't ranked."
            }
          </small>
        </p>
      }
    </header>
    <ol class="cards" class.long-names={sources.subject.may_have_long_names()}>
      for chart in analysis.charts key chart.attribute {
        <ChartCard chart={chart}/>
      }
    </ol>
  </section>
}

view ChartCard(chart: Chart) {
  live listed = listing(chart, pins.by_attribute.get(chart.attribute))

  // The chart takes the focus when its Unpin goes.
  <li
    class="panel chart chart-{chart.attribute.name}"
    tabindex={if takes_pin(chart) { "-1" } else { none }}
  >
    <header>
      <h3>{chart.attribute.label}</h3>
      if boxing.drawn is not none {
        <span class="verdict" class.clear={chart.verdict() == :differs}>{verdict(chart)}</span>
      }
    </header>
    if @listed.pinned is some(group) { <Pinned group={group}/> }
    <ul>
      for group in @listed.groups key group.description[0].value {
        <li><Value group={group}/></li>
      }
      if @listed.others is some(others) { <li><OtherValues others={others}/></li> }
    </ul>
    if takes_pin(chart) { <PinField attribute={chart.attribute}/> }
  </li>
}

fn verdict(chart: Chart) -> Text {
  points = wording.points(chart.difference())
  match chart.verdict() {
    :too_few => "Too few to rank"
    :no_difference => "No difference"
    :could_be_chance => "{points}, could be chance"
    :no_suspect => "{points}, no clear suspect"
    :differs => "Differs by {points}"
  }
}

view Pinned(group: Group) {
  live attribute = group.description[0].attribute

  <div class="pinned">
    <div class="pin-heading">
      <Icon name={icons.pin}/>
      <strong>"Pinned"</strong>
      // A click on a value can move this under the second click of a double one.
      <button class="small ghost" on.click={if event.click_count <= 1 { pins.unpin(@attribute) }}>
        "Unpin"
      </button>
    </div>
    <Value group={group}/>
    <p class="counts">{counts(group.inside, group.outside)}</p>
  </div>
}

view Value(group: Group) {
  live has_box = boxing.drawn is not none
  live name = "{sources.dataset.catalog.name(group.description[0])}"
  live filter = Filter { mode: :only, description: group.description }

  <FilterButton
    filter={@filter}
    class="value"
    class.tiny={@has_box and group.is_tiny()}
    aria-pressed={filters.applied.has(@filter)}
    disabled={group.inside.count + group.outside.count == 0}
    data-tip={counts(group.inside, group.outside)}
  >
    <span class="name" title={hover_title(@name)}><span>{@name}</span></span>
    if @has_box { <Bar share={group.inside} class="inside"/> }
    <Bar share={group.outside} class="outside"/>
  </FilterButton>
}

view OtherValues(others: Others) {
  <div class="value others" data-tip={counts(others.inside, others.outside)}>
    <span class="name">{others.value_count.with_noun("other value", "other values")}</span>
    if boxing.drawn is not none { <Bar share={others.inside} class="inside"/> }
    <Bar share={others.outside} class="outside"/>
  </div>
}

fn counts(inside: Share, outside: Share) -> Text {
  if boxing.drawn is none { wording.count(outside) } else { wording.both_counts(inside, outside) }
}

view Bar(share: Share, ...span) {
  <span class="bar" ...>
    <i class.none={share.count == 0} style.width="{share.fraction() * 100.0}%"></i>
    <b>{wording.percent(share)}</b>
  </span>
}
