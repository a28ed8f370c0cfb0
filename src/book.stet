// Divides a process into sheets, and finds where they disagree.
import ./arrows { Arrow, Role }
import ./balance { Difference }
import ./numbering { Node }
import ./order
import ./outline { Activity, ActivityId, Outline }
import ./wiring { Outside, Wiring }

// A difference, as it's marked on the sheets and listed in the report. A tag looks like "D3".
pub data Finding { tag: Text, sentence: Text }

pub data Sheet {
  subject: Node?,  // The activity that it details. The overview, which shows just A0, has none.
  boxes: List<Node>,
  wiring: Wiring,
  findings: Map<Difference, Finding> = Map(),
}

pub data Book { process: Outline, overview: Sheet, details: Map<ActivityId, Sheet> }

pub const overview_number = "A-0"

pub fn Sheet.number(self) -> Text { @subject.map(node => node.number()) else overview_number }

pub fn file_name(sheet_number: Str) -> Text { "{sheet_number}.svg" }

pub fn Book.new(take process: Outline) -> Book {
  order.arrange(edit process)
  var details = Map<ActivityId, Sheet>(), found = 0
  for node in numbering.all_nodes(process.activities) {
    activity = process.activities[node.id]
    if activity.steps.is_empty() { continue }

    var sheet = wire(process, node, numbering.steps_of(process.activities, node), activity)
    on_sheet = sheet.wiring.outside.map(outside => outside.arrow)
    differences = balance.compare(activity.arrows.keys(), on_sheet, process.bundles)
    for difference in differences {
      found += 1
      sentence = describe(difference, node.number(), differences)
      sheet.findings[difference] = Finding { tag: "D{found}", sentence }
      if difference is :lost(arrow) { sheet.wiring.outside.push(Outside { arrow, ports: [] }) }
    }

    details[node.id] = sheet
  }

  overview = wire(process, none, [numbering.top_node()], process.activities[outline.top])
  Book { process, overview, details }
}

fn wire(process: Outline, take subject: Node?, take boxes: List<Node>, parent: Activity) -> Sheet {
  on_parent = process.bundles.expand_all(parent.arrows.keys())
  activities = boxes.map(box => process.activities[box.id])
  Sheet { subject, boxes, wiring: wiring.connect(activities, on_parent, process.bundles) }
}

fn describe(difference: Difference, number: Str, all: Set<Difference>) -> Text {
  match difference {
    :lost(arrow) => {
      lost = "The {arrow.role.name} \"{arrow.name}\" on box {number} disappears on its detail sheet"
      new_role = Role.all.first_where(role => all.has(:added(Arrow { role, name: arrow.name })))
      if new_role is some(role) {
        "{lost}, where it's {role.with_article} instead."
      } else {
        "{lost}."
      }
    }
    :added(arrow) =>
      "The {arrow.role.name} \"{arrow.name}\" on detail sheet {number} isn't on its box."
  }
}

// Returns the tags of the differences that one of the sheet's outside arrows is part of.
pub fn Book.tags_at_edge(self, sheet: Sheet, outside: Outside) -> List<Text> {
  @process.bundles.expand_all([outside.arrow]).keys().filter_map(arrow => {
    sheet.findings.get(if outside.ports.is_empty() { :lost(arrow) } else { :added(arrow) })?.tag
  })
}

// Returns the tags for the parts of a box's arrow that disappear on its detail sheet.
pub fn Book.tags_at_box(self, box: Node, on_box: Arrow) -> List<Text> {
  detail = @details.get(box.id) else return []
  @process.bundles.expand_all([on_box])
    .keys()
    .filter_map(arrow => detail.findings.get(:lost(arrow))?.tag)
}

// Returns all the differences between a box and its detail sheet.
pub fn Book.findings_below(self, box: Node) -> List<Finding> {
  @details.get(box.id).map(detail => detail.findings.values()) else []
}

pub fn Book.activity(self, node: Node) -> read Activity { @process.activities[node.id] }

pub fn Book.difference_count(self) -> Int { @details.map((_, sheet) => sheet.findings.size).sum() }
