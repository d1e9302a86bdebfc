test "the chart names every line, whichever is selected" {
  svg = draw_chart(Size(each(0..chart.size))).text()
  for series in chart { expect svg.count(">{series.name}</text>") == 1 }
}

test "a selected name is level with the end of its line" {
  limes = lay_out_names(5).placed.first_where(placement => placement.index == 5)
  expect limes?.connector.to == y_of(44)
}

test "a name that can't be held is laid out with the rest" {
  expect lay_out_names(8) == lay_out_names(none)
}
