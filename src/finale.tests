test "the humblest shed has one rack and a tarpaulin" {
  expect picture(Shed { size: 0, cost: 0 })[1..6]
    == [`/~~~~~~~\`, `/~~~~~~~~~\`, "|       |", "| ,__7  |", `| O\/O  |`]
}

fn page_for(shed: Shed, defeats: Size) -> Text {
  var session = ui.Session.new((80, 22))
  session.render((edit provider) => with ui.View = edit provider { show(shed, defeats) }).text()
}

test "any shed and its resolution fit on the page" (shed: Shed) {
  page = page_for(shed, 1)
  expect not page.contains("…") and page.contains("after 1 defeat.")
  expect page.contains("for {shed.bicycles()} bicycles")
}

test "the roof that's drawn is the one that's named, and it gets finer with the price" {
  (prices, material, tiles) = each(
    ([500, 2000], "tarpaulin", `/~~~~~~~\`),
    ([2500, 4000], "corrugated iron", `/|||||||\`),
    ([4500, 6000], "clay tiles", `/uuuuuuu\`),
    ([6500, 8500], "thatch", `/WWWWWWW\`),
  )

  for pounds in prices {
    page = page_for(Shed { size: 0, cost: pounds / 500 - 1 }, 1)
    expect page.contains(tiles) and page.contains("under {material}, at £{pounds.with_commas()}.")
  }
}

test "the ending counts the defeats, even if there were none" {
  (defeats, record) = each((0, "without a single defeat"), (2, "after 2 defeats"))
  expect page_for(Shed { size: 0, cost: 0 }, defeats).contains("You got it through {record}.")
}
