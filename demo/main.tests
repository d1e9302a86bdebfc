fn anchor_of(layout: Layout, index: Size) -> Int? {
  layout.placed.first_where(placement => placement.index == index)?.connector.to
}

test "the chart names every line, whichever are selected" {
  svg = draw_chart([Size(each(0..chart.size)), Size(each(0..chart.size))]).text()
  for series in chart { expect svg.count(">{series.name}</text>") == 1 }
}

test "a selected name is level with the end of its line" {
  expect anchor_of(lay_out_names([5]), 5) == y_of(44)
}

test "a second choice goes as near its line as the first allows" {
  layout = lay_out_names([5, 4])
  expect anchor_of(layout, 5) == y_of(44)
  expect anchor_of(layout, 4) == y_of(44) - line_height - 2
}

test "a name that would hang off the chart stops at its edge, where it was anyway" {
  expect lay_out_names([8]) == lay_out_names([])
}

test "just the selected names are bold" {
  svg = draw_chart([5, 0]).text()
  expect svg.count(`"bold">`) == 2
  expect svg.contains(`"bold">Limes<`) and svg.contains(`"bold">Apples<`)
}
