import ../rules/leads { find_leads }
import ../rules/request { Tag }
import ../rules/selection { Selection, divide }
import ./incidents { Incident, script_for }
import ./values { tags_of }

fn descriptions(requests: [Request], box: Selection) -> List<List<Tag>> {
  find_leads(divide(requests, box)).map(lead => lead.group.description)
}

test "a seed always gives the same requests, and another gives others" {
  script = script_for(:smear, 1)
  requests = generate(script, 1).requests
  expect requests == generate(script, 1).requests and requests != generate(script, 2).requests
  expect requests.map(request => request.id) == List.filled_by(requests.size, i => i + 1)
}

test "the best leads are the causes that were planted" {
  script = script_for(each(Incident.smear, :pulse, :tangle, :too_fast), 1)
  found = descriptions(generate(script, 1).requests, script.hint)
  expect found.first_items(script.faults.size)
    == script.faults.map(fault => tags_of(fault.description))
}

test "once a cause is filtered to, its requests have nothing else in common" {
  script = script_for(each(Incident.smear, :pulse, :too_fast), 1)
  kept = generate(script, 1).requests
    .filter(request => request.matches(tags_of(script.faults[0].description)))
  expect descriptions(kept, script.hint) == []
}

test "a mystery can be solved" {
  seed = each(1..13)
  script = script_for(:mystery, seed)
  expect descriptions(generate(script, seed).requests, script.hint).first()
    == tags_of(script.faults[0].description)
}

test "the blip only points at the deploy until it's compared with the same minutes" {
  script = script_for(:blip, 1)
  requests = generate(script, 1).requests
  expect descriptions(requests, script.hint) == [tags_of([:version(:v413)])]
  meanwhile = requests.filter(it => script.hint.left <= it.second / 60 <= script.hint.right)
  expect descriptions(meanwhile, script.hint) == []
}

test "ordinary minutes have no leads" {
  before_deploy =
    generate(script_for(:pulse, 1), 1).requests.filter(it => it.second < 3600 and it.ms < 1000)
  for left in 0..58 {
    expect descriptions(before_deploy, Selection { left, right: left + 1, bottom: 0, top: 34 })
      == []
  }
}
