import ./ship { Paint }

test "the screen shows the old ship beside an empty dock" {
  var session = ui.Session.new((80, 24))
  frame = session.render((edit provider) => with ui.View = edit provider {
    show([Paint.red; ship.berth_count])
  })

  expect frame.text().contains("##A##") and frame.text().contains(" #a# ")
}
