// What an activity consumes, obeys, produces and is performed by.
import ./spelling

pub table Role | plural: Str | with_article: Str {
  input        | "inputs"    | "an input"
  rule         | "rules"     | "a rule"
  output       | "outputs"   | "an output"
  equipment    | "equipment" | "equipment"
}

pub data Arrow { role: Role, name: Text }

// Arrows from two lists are the same if these are equal.
pub fn Arrow.keyed(self) -> Arrow { Arrow { role: @role, name: spelling.key(@name) } }
