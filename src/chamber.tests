import extra/tui { Frame }
import ./agenda { stages }
import ./rendering { render_once }
import ./rival { Tactics }
import ./staging { asleep }
import ./watching { club_shed, opened, style_of, wander }

fn drawn(meeting: Meeting) -> Frame { render_once(:chamber(meeting), (80, 22)) }

// The lines to the right of the map, which is 57 columns wide.
fn sidebar(frame: Frame) -> List<Text> {
  frame.text().lines().first_items(19).map(line => {
    var text = ""
    for column, char in line.char_list() {
      if column > 57 { text.push_char(char) }
    }

    "{text.trim_end()}"
  })
}

fn bottom_line(frame: Frame) -> Text { "{frame.text().lines()[21].trim()}" }

// The first seats are opposed, the next are tied between the motions, and the last are in favor.
fn divided(noes: Size, undecided: Size, ayes: Size, tactics: Tactics = asleep) -> Meeting {
  sizes = List.filled(noes, 24) + List.filled(undecided, 12) + List.filled(ayes, 0)
  councilors = List.filled_by(sizes.size, seat => {
    Councilor { ideal: Shed { size: sizes[seat], cost: seat } }
  })

  Meeting(councilors, Shed { size: 8, cost: 8 }, Shed { size: 16, cost: 8 }, club_shed, tactics, 1)
}

test "the figures and the color turn at more than half of the seats" {
  ((noes, undecided, ayes), heading, benches, standing, leader) = each(
    ((2, 0, 3), "Ayes 3 of 5, need 3", "CDE│ab", "You have a majority.", Side.proposal),
    ((3, 0, 2), "Ayes 2 of 5, need 3", "DEa│bc", "You're 1 vote short.", Side.amendment),
    ((1, 2, 2), "Ayes 2 of 5, need 3", "DEb│ca", "You're 1 vote short.", Side.amendment),
    ((5, 0, 0), "Ayes 0 of 5, need 3", "abc│de", "You're 3 votes short.", Side.amendment),
    ((6, 0, 6), "Ayes 6 of 12, need 7", "GHIJKLa│bcdef", "You're 1 vote short.", Side.amendment),
    ((5, 0, 7), "Ayes 7 of 12, need 7", "FGHIJKL│abcde", "You have a majority.", Side.proposal),
    ((7, 0, 8), "Ayes 8 of 15, need 8", "HIJKLMNO│abcdefg", "You have a majority.", Side.proposal),
  )

  frame = drawn(divided(noes, undecided, ayes))
  expect sidebar(frame)[5] == heading and sidebar(frame)[6] == benches
  expect bottom_line(frame) == "{standing.pad_end(24)}The chair calls the vote in 60 s."
  expect style_of(frame, standing) == palette.badge(leader)
}

test "the benches wear the colors of their sides" {
  frame = drawn(divided(2, 2, 6))
  expect style_of(frame, "EFGHIJ") == palette.badge(:proposal)
  expect style_of(frame, "cd") == palette.badge(:undecided)
  expect style_of(frame, "ab") == palette.badge(:amendment)
}

test "the countdown's seconds and bar run out together, at the count" {
  var meeting = divided(2, 0, 3)
  for _ in 0..7 { meeting.tick(none) }
  meeting.call_vote()
  for second in reverse 1..=5 {
    for _ in 0..20 {
      expect bottom_line(drawn(meeting)).contains("VOTE IN {second} █")
      if meeting.now % 20 == 7 { expect bottom_line(drawn(meeting)).count("█") == 8 * second }
      meeting.tick(none)
    }
  }

  expect bottom_line(drawn(meeting)) == "CARRIED, with 3 of 5 seats."
}

test "the rival's fuse has a dot for each half second of redrafting" {
  (redraft_ticks, fuse) = each((70, "•••••••"), (11, "••"), (10, "•"), (1, "•"))
  meeting = divided(2, 0, 3, Tactics { standoff: 1, redraft_ticks })
  expect sidebar(drawn(meeting))[2] == "   redrafting {fuse}"
}

fn described(shed: Shed) -> Text {
  "{2 + 2 * shed.size} bikes, £{(500 + 500 * shed.cost).with_commas()}"
}

test "all through a meeting, the figures are those of the meeting" {
  var played = opened(each(stages), 1)
  while played.call is none {
    frame = drawn(played)
    lines = sidebar(frame)
    expect lines[0] == "@@ {described(played.proposal.shed)}"
    expect lines[1] == "## {described(played.amendment.shed)}"
    if played.rival.aim != played.amendment.shed {
      expect lines[2] == ">< {described(played.rival.aim)}"
    }

    expect lines[3] == "() 40 bikes, £3,000"

    seats = played.councilors.size
    ayes = played.councilors.count(councilor => councilor.side is :proposal)
    expect lines[5].starts_with("Ayes {ayes} of {seats},")

    is_ahead = 2 * ayes > seats
    expect bottom_line(frame).starts_with("You have a majority.") == is_ahead
    expect (style_of(frame, "The chair calls") == palette.badge(:proposal)) == is_ahead
    expect bottom_line(frame).ends_with(" in {60 - played.now / 20} s.")

    :councilor(seat) = played.speech.speaker else panic("the player didn't ask to speak")
    speaker = council.names[seat]
    expect frame.text().lines()[20].trim() == "Cllr {speaker}: “{played.speech.words}”"
    for _ in 0..13 { wander(edit played) }
  }
}
