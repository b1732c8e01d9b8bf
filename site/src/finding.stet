// Writes up a box in plain text, to paste into an incident's channel.
import ./rules/filtering { Filter }
import ./rules/leads { Lead }
import ./rules/selection { Selection }
import ./subject { Subject }
import ./wording

pub fn write_up(
  subject: Subject,
  box: Selection,
  filters: [Filter],
  leads: [Lead],
  link: Str,
) -> Text {
  var lines = List<Text>()
  if subject is :file(opened) {
    lines.push("File: {opened.id.name}, {wording.date(box.left, opened.dataset.timeline)} UTC")
  }

  lines.push("Box: {wording.bounds(box, subject)}")
  for filter in filters { lines.push("Filter: {wording.filter(filter, subject)}") }

  for lead in leads.filter(it => not it.is_looser) {
    counts = "{wording.both_counts(lead.group.inside, lead.group.outside)}, {wording.same_minutes(lead.same_minutes)}"
    warning = lead.warning().map(it => " ({it.label.lower_ascii()})") else ""
    lines.push("{wording.description(lead.group.description, subject)}: {counts}{warning}")
  }

  lines.push(link)
  lines.join("\n")
}
