// What stamping a sheet may do to its file, without changing what it shows.

// The classes include the program's own, since a stamp may use one of those words.
pub type Class = approved | box | arrow | note | label | mark | diagram

// Picks all of a sheet's elements, or each second, third or fourth one.
pub data Choice { start: u8, gap: u8 }

pub type Stamp =
  | class_before(Class, Choice)
  | class_after(Class, Choice)
  | tooltip_first(Tooltip, Choice)
  | tooltip_last(Tooltip, Choice)
  | prefix(Choice)

pub table Tooltip | markup: Str {
  words           | "<title>Approved by QA</title>"
  like_a_line     | "<title>A1 input: Draft → A2 input: Approved</title>"
  like_a_note     | "<title>Bundle: Kit = Seal</title>"
  quoted          | "<title><![CDATA[<QA> signed]]></title>"
  empty           | "<title/>"
}

fn Choice.has(self, index: Int) -> Bool { (index + Int(@start)) % (1 + Int(@gap) % 4) == 0 }

// `first` and `last` go inside the element, around what it holds.
data Tag {
  name: Text,
  attributes: Text,
  first: Text = "",
  last: Text = "",
  classes: List<Text> = [],
}

pub fn stamped(svg: Str, stamps: [Stamp]) -> Text {
  var text = "", open = List<Tag>(), index = 0
  for piece in svg.split('<').list()[1..] {
    (inside, some(after)) = piece.cut('>') else panic("a drawn sheet's tags are closed")
    if not inside.starts_with("/") {
      tag = stamped_tag(inside.trim_suffix("/"), index, stamps)
      classes = if tag.classes.is_empty() { "" } else { " class=\"{tag.classes.join(" ")}\"" }
      text.add("<{tag.name}{tag.attributes}{classes}>{tag.first}")
      open.push(tag)
      index += 1
    }

    if (inside.starts_with("/") or inside.ends_with("/")) and open.pop() is some(tag) {
      text.add("{tag.last}</{tag.name}>")
    }

    text.add(after)
  }

  text.replace_first(" xmlns=", " xmlns:ns0=\"http://www.w3.org/2000/svg\" xmlns=")
}

fn stamped_tag(inside: Str, index: Int, stamps: [Stamp]) -> Tag {
  name = inside.cut(' ').0
  var tag = Tag { name, attributes: inside[name.size..] }
  if inside.cut_text(" class=\"") is (before, some(rest))
      and rest.cut('"') is (class, some(after)) {
    tag.attributes = "{before[name.size..]}{after}"
    tag.classes.push(class)
  }

  can_have_tooltip = name is not "title" | "desc"
  for stamp in stamps {
    match stamp {
      :class_before(class, choice) if choice.has(index) => tag.classes.insert(0, class.name)
      :class_after(class, choice) if choice.has(index) => tag.classes.push(class.name)
      :tooltip_first(tooltip, choice) if choice.has(index) and can_have_tooltip =>
        tag.first.add(tooltip.markup)
      :tooltip_last(tooltip, choice) if choice.has(index) and can_have_tooltip =>
        tag.last.add(tooltip.markup)
      :prefix(choice) if choice.has(index) => tag.name = "ns0:{name}"
      else => {}
    }
  }

  tag
}
