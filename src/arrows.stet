// What an activity consumes, obeys, produces and is performed by.

pub table Role | plural: Str | with_article: Str {
  input        | "inputs"    | "an input"
  rule         | "rules"     | "a rule"
  output       | "outputs"   | "an output"
  equipment    | "equipment" | "equipment"
}

pub data Arrow { role: Role, name: Text }
