fn words_by_name(svg: Str) -> List<(Text, Text)> {
  var found = List<(Text, Text)>()
  _ = visit_all(svg, element => found.push((element.name, element.words)))
  found
}

test "SVG's prefixes are dropped, and another namespace's are kept" {
  svg = `<s:svg xmlns:s="http://www.w3.org/2000/svg" xmlns:qa="urn:qa"><qa:desc/><s:desc/></s:svg>`
  expect words_by_name(svg).map(found => found.0) == ["qa:desc", "desc", "svg"]
}

test "a prefixed file is read as XML, and a tooltip isn't among its element's words" {
  svg = "<s:g><style/><s:text><s:title>Tip</s:title><![CDATA[<a>]]></s:text></s:g>"
  expect words_by_name(svg) == [("style", ""), ("title", "Tip"), ("text", "<a>"), ("g", "<a> ")]
}
