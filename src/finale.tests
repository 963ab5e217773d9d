import ./rendering { render_once }
import ./watching { award_at }

const mixed_awards: List<Award> = [
  award_at(0),
  award_at(2),
  award_at(7, defeats: 2),
  award_at(3),
  award_at(21, defeats: 1),
]

test "the humblest shed has one rack and a tarpaulin" {
  expect picture(Shed { size: 0, cost: 0 })[1..6]
    == [`/~~~~~~~\`, `/~~~~~~~~~\`, "|       |", "| ,__7  |", `| O\/O  |`]
}

fn page_for(shed: Shed, defeats: Size, awards: [Award] = mixed_awards) -> Text {
  render_once(:finale(shed, defeats, awards), (80, 22)).text()
}

test "any shed and its resolution fit on the page" (shed: Shed) {
  page = page_for(shed, 1)
  expect not page.contains("…") and page.contains("after 1 defeat.")
  expect page.contains("for {shed.bicycles()} bicycles")
}

test "the roof that's drawn is the one that's named, and it gets finer with the price" {
  (prices, material, tiles) = each(
    ([500, 2000], "tarpaulin", `/~~~~~~~\`),
    ([2500, 4000], "corrugated iron", `/|||||||\`),
    ([4500, 6000], "clay tiles", `/uuuuuuu\`),
    ([6500, 8500], "thatch", `/WWWWWWW\`),
  )

  for pounds in prices {
    page = page_for(Shed { size: 0, cost: pounds / 500 - 1 }, 1)
    expect page.contains(tiles) and page.contains("under {material}, at £{pounds.with_commas()}.")
  }
}

test "the ending counts the defeats, even if there were none" {
  (defeats, record) = each((0, "without a single defeat"), (2, "after 2 defeats"))
  expect page_for(Shed { size: 0, cost: 0 }, defeats).contains("You got it through {record}.")
}

test "the ending lists each committee's shed and points, and their sum" {
  lines = page_for(mixed_awards[4].shed, 3).lines().map(line => "{line.trim()}")
  expect lines.filter(line => not line.is_empty()).last_items(7) == [
    "Shed Working Party      40 bikes, £3,000  100 points",
    "Amenities Subcommittee  36 bikes, £3,000   90 points",
    "Planning Committee      26 bikes, £3,000   45 points",
    "Finance Committee       34 bikes, £3,000   85 points",
    "Full Council             2 bikes, £2,000    0 points",
    "Score 320 out of 500",
    "The Cycling Club sends a card.",
  ]
}

test "the club's thanks turn at 400 and at 250" {
  (steps, total, thanks) = each(
    ([0, 0, 0, 0, 0], 500, "makes you its life president"),
    ([4, 4, 4, 4, 4], 400, "makes you its life president"),
    ([4, 4, 4, 4, 5], 395, "sends a card"),
    ([10, 10, 10, 10, 10], 250, "sends a card"),
    ([10, 10, 10, 10, 11], 245, "will go on using the hedge"),
    ([20, 20, 20, 20, 20], 0, "will go on using the hedge"),
  )

  awards = steps.map(count => award_at(Size(count)))
  page = page_for(awards[4].shed, 0, awards)
  expect page.contains("Score {total} out of 500") and page.contains("The Cycling Club {thanks}.")
}
