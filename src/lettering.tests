test "widths follow the letters" {
  expect width("iiii", :label) == 12 and width("WWWW", :label) == 50
  expect width("Öl prüfen", :title) == width("Ol prufen", :title)
  expect width("検査", :label) >= 2 * Style.label.size
}

test "text wraps at spaces, and a long word stays whole" {
  expect wrap("Device master record", :label, 100)
    == Block { lines: ["Device master", "record"], width: 84, height: 30 }
  expect wrap("", :label, 100) == Block { lines: [], width: 0, height: 0 }
  expect wrap("Electroencephalograph", :label, 100).width > 100
}
