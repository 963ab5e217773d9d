test "the humblest shed has one rack and a tarpaulin" {
  expect picture(Shed { size: 0, cost: 0 })[1..6]
    == [`/~~~~~~~\`, `/~~~~~~~~~\`, "|       |", "| ,__7  |", `| O\/O  |`]
}

test "any shed and its resolution fit on the page" (shed: Shed) {
  var session = ui.Session.new((80, 22))
  frame = session.render((edit provider) => with ui.View = edit provider { show(shed, 1) })
  expect not frame.text().contains("…") and frame.text().contains("after 1 defeat.")
  expect frame.text().contains("for {shed.bicycles()} bicycles")
}
