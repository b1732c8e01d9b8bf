// Writes up a box in plain text, to paste into an incident's channel.
import ./rules/dataset { Dataset }
import ./rules/filtering { Filter }
import ./rules/leads { Lead }
import ./rules/selection { Selection }
import ./wording

pub fn write_up(
  file_name: Text?,
  dataset: Dataset,
  box: Selection,
  filters: [Filter],
  leads: [Lead],
  link: Str,
) -> Text {
  var lines = List<Text>()
  if file_name is some(name) {
    lines.push("File: {name}, {wording.date(box.left, dataset.timeline)} UTC")
  }

  lines.push("Box: {wording.bounds(box, dataset)}")
  for filter in filters { lines.push("Filter: {wording.filter(filter, dataset)}") }

  for lead in leads.filter(it => not it.is_looser) {
    counts = "{wording.both_counts(lead.group.inside, lead.group.outside)}, {wording.same_minutes(lead.same_minutes)}"
    warning = lead.warning().map(it => " ({it.label.lower_ascii()})") else ""
    lines.push("{wording.description(lead.group.description, dataset)}: {counts}{warning}")
  }

  lines.push(link)
  lines.join("\n")
}
