// Reads the elements of an SVG file that the user may have stamped, and that an editor may have
// written out again in its own way.
import html

const svg_namespace = "http://www.w3.org/2000/svg"

// `name` has no prefix if it's one of SVG's. `words` is all the text inside, apart from tooltips
// and whatever else isn't drawn. The outermost element's `depth` is 0.
pub data Element {
  name: Text,
  depth: Int,
  id: Text?,
  classes: Text,
  words: Text = "",
  children: List<Child> = [],
}

pub data Child { name: Text, words: Text }

pub fn Element.has_class(self, class: Str) -> Bool { @classes.words().has(class) }

pub fn Element.has_child(self, name: Str) -> Bool { @children.any(child => child.name == name) }

fn is_drawn(name: Str) -> Bool {
  name is not "title" | "desc" | "metadata" | "style" | "script"
}

// Returns the children that show some words.
pub fn Element.blocks(self) -> List<Child> {
  @children.filter(child => is_drawn(child.name) and not child.words.is_blank())
}

// Visits each element after those inside it. Returns false if the file ends in the middle of one.
pub fn visit_all(svg: Str, visit: fn(Element)) -> Bool {
  var open = List<Element>(), is_svg_prefix = Map<Text, Bool>()

  // The tokenizer only follows XML's rules for CDATA and empty tags inside an unprefixed <svg>.
  source = "<svg>{svg}"
  var tokens = html.tokenizer(source)
  _ = tokens.next()
  for token in take tokens {
    match token {
      :start(tag) => {
        note_prefixes(tag, edit is_svg_prefix)
        open.push(Element {
          name: local_name(tag.name, is_svg_prefix),
          depth: open.size,
          id: tag.get("id"),
          classes: tag.get("class") else "",
        })

        if tag.is_self_closing { close(edit open, visit) }
      }
      :text(words) => if edit open.last() is some(element) { element.words.add(words) }
      :end(_) => close(edit open, visit)
      :comment(_) => {}
    }
  }

  is_whole = open.is_empty()
  while not open.is_empty() { close(edit open, visit) }
  is_whole
}

fn close(edit open: List<Element>, visit: fn(Element)) {
  element = open.pop() else return
  visit(element)
  edit parent = open.last() else return
  if is_drawn(element.name) { parent.words.add(element.words) }
  if element.name == "text" { parent.words.add(" ") }
  parent.children.push(Child { name: element.name, words: element.words })
}

// A stamp may reuse SVG's prefix for its own namespace, but that doesn't reach past the stamp.
fn note_prefixes(tag: html.Tag, edit is_svg_prefix: Map<Text, Bool>) {
  for (attribute, namespace) in tag.attributes {
    prefix = attribute.strip_prefix("xmlns:") else continue
    is_svg_prefix[prefix] = namespace == svg_namespace or (is_svg_prefix.get(prefix) else false)
  }
}

fn local_name(name: Str, is_svg_prefix: Map<Text, Bool>) -> Text {
  (prefix, some(local)) = name.cut(':') else return name
  if is_svg_prefix.get(prefix) else true { local } else { name }
}
