import ./rival { Tactics }

// With this seed, the first speech sways only the last councilor, toward a bigger shed.
const seed = 42

fn cheapest(size: sheds.SizeStep) -> Shed { Shed { size, cost: 0 } }

// Everyone stands on the bottom row, with councilors at sizes 0, 4 and 8.
fn meeting_with(proposal: sheds.SizeStep, amendment: sheds.SizeStep) -> Meeting {
  councilors = [cheapest(0), cheapest(4), cheapest(8)].map(ideal => Councilor { ideal })
  tactics = Tactics { standoff: 1, redraft_ticks: 0 }
  Meeting(councilors, cheapest(proposal), cheapest(amendment), tactics, seed)
}

fn drawn(meeting: Meeting) -> List<Text> {
  var frame = Frame.new((columns, rows))
  draw(edit frame, meeting)
  frame.text().lines().map(line => "{line.trim()}")
}

test "sides, territory and a speech's pull can be read without color" {
  expect drawn(meeting_with(2, 6))[16] == "£500┤A+· @@· b?  ##  c→"
  expect drawn(meeting_with(6, 2))[16].starts_with("£500┤a-  ##  b?· @@· C→· ")
}

test "a shared square shows both of its occupants" {
  expect drawn(meeting_with(0, 8))[16] == "£500┤A@· · · b?      c#"
  expect drawn(meeting_with(2, 2))[16].starts_with("£500┤a?= #@= b?")
}

test "the rival's aim is marked" {
  var meeting = meeting_with(10, 20)
  meeting.tick(none)
  expect drawn(meeting)[16].contains("C→><@@")
}

test "cost rises up the page, and size grows to the right" {
  lines = drawn(meeting_with(2, 6))
  expect lines[0].starts_with("£8,500┤")
  expect lines[18] == "bicycles  10        20        30        40        50"
}
