// Divides a process into sheets, and finds where they disagree.
part agreement, proofs/book

import ./area { Area }
import ./arrows { Arrow, Role }
import ./balance { Difference }
import ./numbering { Node, overview_number }
import ./order
import ./outline { Activity, ActivityId, Outline, gives_numbers_once, is_tree }
import ./wiring { Link, Outside, Port, Wiring }
import ./wording

// A difference, as it's marked on the sheets and listed in the report. A tag looks like "D3".
pub data Finding { tag: Text, sentence: Text }

pub data Sheet {
  subject: Node?,  // The activity that it details. The overview, which shows just A0, has none.
  boxes: List<Node>,
  wiring: Wiring,
  findings: Map<Difference, Finding> = Map(),
}

pub data Book { process: Outline, overview: Sheet, details: Map<ActivityId, Sheet> }

pub fn Sheet.number(self) -> Text { @subject.map(node => node.number()) else overview_number }

pub fn file_name(sheet_number: Str) -> Text { "{sheet_number}.svg" }

// Undoes `file_name`. What's left may not be any sheet's number.
pub fn sheet_named_by(file: Str) -> Str? { file.strip_suffix(".svg") }

// A box has the number of the sheet that details it, which refers back to the sheet that it's on.
pub proof fn references_agree(
  process: Outline,
  above: Sheet,
  id: ActivityId,
  box: Node,
  detail: Sheet,
) {
  require is_tree(process.activities) and is_detail(above, process, id) and above.boxes.has(box)
  require is_detail(detail, process, box.id)
  claim detail.number() == box.number()
  claim numbering.sheet_with_box(detail.number()) == above.number()

  if detail.subject is some(node) { numbering.numbers_are_unique(process.activities, node, box) }
}

// The top activity's sheet is A0, and has no parent but the overview.
pub proof fn top_is_a0(process: Outline, detail: Sheet) {
  require is_tree(process.activities) and is_detail(detail, process, outline.top)
  claim detail.number() == "A0"
  claim numbering.sheet_with_box(detail.number()) == overview_number
}

// Nothing comes from nowhere or goes nowhere unmarked, however many steps pass it on.
pub proof fn has_both_ends(process: Outline, sheet: Sheet, id: ActivityId, name: Text) {
  require is_detail(sheet, process, id)

  spec steps = process.activities[id].steps
  spec is_taken = any step in steps { takes(process, step, name) }
  spec is_made = any step in steps { makes(process, step, name) }
  spec is_issued = any step in steps {
    makes(process, step, name) and not takes(process, step, name)
  }

  spec is_used_up = any step in steps {
    takes(process, step, name) and not makes(process, step, name)
  }

  claim if is_taken and not is_issued {
    any role: Role {
      role is not :output and is_accounted_for(sheet, process, id, Arrow { role, name })
    }
  }

  claim if is_made and not is_used_up {
    is_accounted_for(sheet, process, id, Arrow { role: :output, name })
  }
}

pub fn Book.new(take process: Outline) -> Book {
  proved require process.activities.size > 0 and is_tree(process.activities)
  proved require gives_numbers_once(process.activities)
  claim order.is_rearranged(result.process.activities, old process.activities)
  claim identical(result.process.bundles, old process.bundles)
  claim is_tree(result.process.activities) and gives_numbers_once(result.process.activities)

  // The overview shows the top activity alone, with no marks of its own.
  claim result.overview.subject is none and result.overview.findings.is_empty()
  claim result.overview.boxes == [numbering.top_node()]
    and shows_arrows(result.overview, result.process)

  // Just the activities that have steps get a sheet.
  claim every id, activity in result.process.activities {
    result.details.has(id) == (activity.steps.size > 0)
  }

  claim every id, sheet in result.details { is_detail(sheet, result.process, id) }

  spec listed = process.activities
  order.arrange(edit process)
  proof order.still_gives_numbers_once(process.activities, listed)
  details = detail_sheets(process)
  overview = wire(process, none, [numbering.top_node()], outline.top)
  Book { process, overview, details }
}

fn detail_sheets(process: Outline) -> Map<ActivityId, Sheet> {
  proved require is_tree(process.activities) and gives_numbers_once(process.activities)
  claim every id, activity in process.activities { result.has(id) == (activity.steps.size > 0) }
  claim every id, sheet in result { is_detail(sheet, process, id) }

  var details = Map<ActivityId, Sheet>(), found = 0
  nodes = numbering.all_nodes(process.activities)
  for at, node in nodes {
    invariant every id, activity in process.activities {
      details.has(id) == (activity.steps.size > 0 and any done in nodes[..at] { done.id == id })
    }

    if process.activities[node.id].steps.is_empty() { continue }
    sheet = detail_sheet(process, node, found)
    found += sheet.findings.size
    details[node.id] = sheet
  }

  details
}

// `found` is the number of differences on earlier sheets.
fn detail_sheet(process: Outline, node: Node, found: Int) -> Sheet {
  proved require gives_numbers_once(process.activities)
    and numbering.is_right(process.activities, node)
  claim is_detail(result, process, node.id)

  var sheet = wire(process, node, numbering.steps_of(process.activities, node), node.id)
  on_box = process.activities[node.id].arrows.keys()
  on_sheet = sheet.wiring.outside.map(outside => outside.arrow)
  differences = balance.compare(on_box, on_sheet, process.bundles)

  sheet.findings = findings_for(differences, node.number(), found)
  sheet.wiring.add_stubs(lost_arrows(differences))

  // These are the parts of is_detail, which is slow to prove all at once.
  prove shows_steps(sheet, process, node.id) and shows_arrows(sheet, process)
  prove finds_differences(sheet, process, node.id)  // The marks rest on this part.
  prove shows_edge(sheet, process, node.id)
  sheet
}

fn lost_arrows(differences: Set<Difference>) -> List<Arrow> {
  claim every arrow: Arrow { result.has(arrow) == differences.has(:lost(arrow)) }

  differences.filter_map(difference => if difference is :lost(arrow) { arrow } else { none })
}

fn findings_for(differences: Set<Difference>, number: Str, found: Int) -> Map<Difference, Finding> {
  claim every difference: Difference { result.has(difference) == differences.has(difference) }

  var findings = Map<Difference, Finding>()
  for difference in differences {
    tag = "D{found + findings.size + 1}"
    sentence = wording.sentence(difference, number, differences)
    findings[difference] = Finding { tag, sentence }
  }

  findings
}

fn wire(
  process: Outline,
  take subject: Node?,
  take boxes: List<Node>,
  parent: ActivityId,
) -> Sheet {
  claim result.subject == old subject and result.boxes == old boxes and result.findings.is_empty()
  claim shows_arrows(result, process)
  claim every edge in result.wiring.outside { edge.ports.size > 0 }
  claim if parent < process.activities.size
      and result.boxes.map(box => box.id) == process.activities[parent].steps {
    every plain: Arrow {
      crosses_edge(process, parent, plain)
        == any edge in result.wiring.outside { process.bundles.covers(edge.arrow, plain) }
    }
  }

  on_parent = process.bundles.expand_all(process.activities[parent].arrows.keys())
  activities = boxes.map(box => process.activities[box.id])
  wired = wiring.connect(activities, on_parent, process.bundles)
  prove every plain: Arrow { on_parent.has(plain) == has_arrow(process, parent, plain) }
  prove every plain: Arrow {
    (any port in wired.ports {
      wiring.crosses_at(port, plain, wired.ports, on_parent, process.bundles)
    }) == any edge in wired.outside { process.bundles.covers(edge.arrow, plain) }
  }

  prove every plain: Arrow {
    if boxes.map(box => box.id) == process.activities[parent].steps {
      crosses_edge(process, parent, plain) == any port in wired.ports {
        wiring.crosses_at(port, plain, wired.ports, on_parent, process.bundles)
      }
    }
  } by {
    crosses_at_a_port(process, parent, wired.ports, on_parent, plain)
  }

  Sheet { subject, boxes, wiring: wired }
}

// Returns the tags of the differences that one of the sheet's outside arrows is part of.
pub fn Book.tags_at_edge(self, sheet: Sheet, outside: Outside) -> List<Text> {
  claim result.is_empty() == not @differs_at_edge(sheet, outside)

  parts = @process.bundles.expand_all([outside.arrow]).keys()
  sheet.tags_of(parts.map(arrow => if outside.ports.is_empty() {
    Difference.lost(arrow)
  } else {
    Difference.added(arrow)
  }))
}

// Returns the tags for the parts of a box's arrow that disappear on its detail sheet.
pub fn Book.tags_at_box(self, box: Node, on_box: Arrow) -> List<Text> {
  claim result.is_empty() == not @differs_at_box(box, on_box)

  detail = @details.get(box.id) else return []
  detail.tags_of(@process.bundles.expand_all([on_box]).keys().map(arrow => Difference.lost(arrow)))
}

fn Sheet.tags_of(self, differences: [Difference]) -> List<Text> {
  claim result.is_empty() == not any difference in differences { @findings.has(difference) }

  differences.filter_map(difference => @findings.get(difference)?.tag)
}

// Returns all the differences between a box and its detail sheet.
pub fn Book.findings_below(self, box: Node) -> List<Finding> {
  claim result.size == (@details.get(box.id)?.findings.size else 0)

  @details.get(box.id).map(detail => detail.findings.values()) else []
}

pub fn Book.activity(self, node: Node) -> read Activity { @process.activities[node.id] }

pub fn Book.difference_count(self, area: Area) -> Int {
  @details.map((_, sheet) => if area.has(sheet.number()) { sheet.findings.size } else { 0 }).sum()
}
