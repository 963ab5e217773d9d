import ./council { Councilor }
import ./dodging { next_move }
import ./sheds { Shed }
import ./speech { Speech }
import ./watching { club_shed, wander }

// Plays from a briefing until the screen after the minutes, and returns whether the shed passed.
fn App.attend(edit self, dodges: Bool) -> Bool {
  @proceed()
  while @screen is :playing {
    if dodges and @meeting.proposal.can_step() { next_move(@meeting).make(edit self) }
    @tick()
  }

  is_carried = @is_carried()
  @proceed()
  @proceed()
  is_carried
}

test "a win moves on a stage, and a defeat repeats it with a new council" {
  var app = App(1)
  expect app.attend(dodges: true)
  expect app.stage == 1 and app.meeting.councilors.size == 7

  first_council = app.meeting.councilors
  expect not app.attend(dodges: false)
  expect app.stage == 1 and app.screen is :briefing
  expect app.meeting.now == 0 and app.meeting.councilors != first_council
}

// Plays from a briefing until the minutes, as a player who calls the vote from the humblest shed.
fn App.lose(edit self) {
  @proceed()
  while @screen is :playing {
    step = @meeting.proposal.shed.direction_to(Shed { size: 0, cost: 0 })
    if step is some(direction) { @steer(direction) } else { @call_vote() }
    @tick()
  }

  @proceed()
  expect not @is_carried()
}

// The two motions, the councilors and the speech at each tick, for a player who tours the map.
fn App.course(self) -> List<(Shed, Shed, List<Councilor>, Speech)> {
  var played = copy @meeting, course = List<(Shed, Shed, List<Councilor>, Speech)>()
  while played.verdict is none {
    course.push((played.proposal.shed, played.amendment.shed, played.councilors, played.speech))
    wander(edit played)
  }

  course
}

test "a rematch is of the meeting just lost, in any committee and in the next game too" {
  var app = App(1)
  for stage in [0, 1, 2, 3, 4, 0] {
    // The second time round, it's a new council that's lost to.
    for _ in 0..2 {
      first_try = app.course()
      app.lose()
      app.ask_for_rematch()
      expect app.screen is :briefing and app.stage == stage and app.course() == first_try
      app.lose()
      app.proceed()
    }

    while not app.attend(dodges: true) {}
    if app.screen is :finale { app.proceed() }
  }
}

test "a rematch uses up no council of the seed, however it ends" {
  dodges = each(false, true)
  var first_try = App(7), rematched = App(7)
  for _ in 0..each(1, 3) {
    rematched.lose()
    rematched.ask_for_rematch()
  }

  expect first_try.attend(dodges) == dodges and rematched.attend(dodges) == dodges
  expect rematched.course() == first_try.course()
}

test "a defeat counts the same before a rematch as before a new council" {
  var by_enter = App(7, club_shed), by_r = App(7, club_shed)
  for defeats in 1..=4 {
    by_enter.lose()
    by_enter.proceed()
    by_r.lose()
    by_r.ask_for_rematch()
    expect by_r.worth() == by_enter.worth() and by_r.defeats == defeats
  }
}

test "a rematch gives back no speech, so a committee never hears more than two" {
  var app = App(7, club_shed)
  for (left, made) in [(2, 1), (1, 1), (0, 0), (0, 0)] {
    expect app.meeting.floor.speeches_left == left
    app.proceed()
    app.ask_for_floor()
    while app.screen is :playing { app.tick() }
    expect app.meeting.floor.taken_at.size == made
    app.proceed()
    app.ask_for_rematch()
    expect app.screen is :briefing
  }
}

test "a meeting that opens on the amendment's own shed starts with everyone undecided" {
  var app = App(1)
  app.stage = 1
  app.earlier_awards = [Award { shed: Shed { size: 12, cost: 8 }, club_shed, defeats: 0 }]
  app.meeting = next_meeting(app.earlier_awards, app.meeting.club_shed, 2, edit app.rng)
  expect app.meeting.councilors.all(councilor => councilor.side is :undecided)
  expect app.attend(dodges: true)
}

test "a seed decides the council" {
  expect App(5).meeting.councilors == App(5).meeting.councilors
  expect App(5).meeting.councilors != App(6).meeting.councilors
}

// Where the councilors stand as the meeting opens, and its first three speeches.
fn App.preview(self) -> (List<(Int, Int)>, List<Text>) {
  var later = copy @meeting, speeches = List<Text>()
  for _ in 0..3 {
    :councilor(seat) = later.speech.speaker else panic("the player didn't ask to speak")
    speeches.push("{council.names[seat]} {later.speech.swayed} {later.speech.words}")
    for _ in 0..110 { later.tick(none) }
  }

  (@meeting.councilors.map(councilor => (councilor.ideal.size, councilor.ideal.cost)), speeches)
}

test "seed 7 brings these councils and speeches, whether the club's shed is drawn or named" {
  var app = App(7, each(none, club_shed))
  expect app.preview()
    == (
      [(22, 11), (10, 16), (8, 5), (20, 5), (9, 11)],
      [
        "Cobb [1, 0] It was my late spaniel's dearest wish.",
        "Birch [0, 3] Anything but thatch would be vandalism.",
        "Abbott [4, 3] We are still paying for the Jubilee bench.",
      ],
    )

  expect not app.attend(dodges: false) and app.attend(dodges: true)
  expect app.preview()
    == (
      [(20, 4), (9, 15), (1, 2), (17, 5), (9, 12), (3, 0), (23, 3)],
      [
        "Abbott [4, 3, 5] It was my late spaniel's dearest wish.",
        "Cobb [0, 6, 4] My nephew could do it with pallets.",
        "Desai [6, 0, 2] And where is the vicar to put his tandem?",
      ],
    )
}

// Plays until the next game's first briefing, and returns the shed that the club wanted throughout.
fn App.play_through(edit self) -> Shed {
  wanted = @meeting.club_shed
  expect not @attend(dodges: false)
  while @screen is not :finale {
    expect @meeting.club_shed == wanted
    _ = @attend(dodges: true)
  }

  @proceed()
  wanted
}

test "the club wants one shed for a whole game, and draws afresh for the next" {
  var app = App(7), again = App(7)
  wanted = List.filled_by(3, _ => app.play_through())
  expect Set.of(wanted).size == 3
  expect List.filled_by(3, _ => again.play_through()) == wanted
}

test "a shed that's named for the club stays for every game, and the councils are the same" {
  var named = App(7, club_shed), drawn = App(7)
  for _ in 0..2 {
    expect named.play_through() == club_shed and drawn.play_through() != club_shed
    expect named.preview() == drawn.preview()
  }
}

test "five wins build the shed, and then the game starts over" {
  var app = App(1), wins = 0, defeats = 1
  expect not app.attend(dodges: false)
  while app.screen is not :finale {
    if app.attend(dodges: true) { wins += 1 } else { defeats += 1 }
  }

  expect wins == 5 and app.defeats == defeats
  app.proceed()
  expect app.screen is :briefing and app.stage == 0 and app.defeats == 0
  expect app.awards().is_empty() and app.defeats_in_committee == 0
  expect app.meeting.proposal.shed == Shed { size: 23, cost: 15 }
}

// The squares that the proposal visits in the second after these keys, from 23 across and 15 up.
fn App.path_after(edit self, keys: [Direction]) -> List<(Int, Int)> {
  for key in keys { @steer(key) }
  var path = List<(Int, Int)>()
  for _ in 0..20 {
    @tick()
    path.push((@meeting.proposal.shed.size, @meeting.proposal.shed.cost))
  }

  path.dedup()
  path
}

test "keys wait their turn, and only the latest along each axis is kept" {
  var app = App(1)
  app.proceed()
  expect app.path_after([:smaller, :cheaper]) == [(22, 15), (22, 14)]
  expect app.path_after([:cheaper, :smaller]) == [(22, 13), (21, 13)]
  expect app.path_after([:smaller, :cheaper, :bigger]) == [(22, 13), (22, 12)]
}

// The latest key along an axis, and the tick since which that axis has gone without a step.
data Wish { direction: Direction, since: Int }

// There's room for two keys before each tick, and too few ticks to reach an edge from the middle.
test "however keys are mixed, each axis gets its latest step within two turns" (
  presses: [[Direction?; 2]; 32],
) {
  var app = App(1), wishes = Map<Bool, Wish>()
  app.proceed()
  while app.meeting.proposal.shed.direction_to(Shed { size: 12, cost: 8 }) is some(step) {
    _ = app.path_after([step])
  }

  for now, keys in presses {
    for key in keys {
      direction = key else continue
      app.steer(direction)
      since = wishes.get(direction.changes_size())?.since else now
      wishes[direction.changes_size()] = Wish { direction, since }
    }

    from = app.meeting.proposal.shed
    app.tick()
    if from.direction_to(app.meeting.proposal.shed) is some(step) {
      expect wishes.swap_remove(step.changes_size())?.direction == step
    }

    expect wishes.all((_, wish) => now - wish.since < 2 * motion.ticks_per_step)
  }
}

test "a key that was waiting is dropped by a pause" {
  var app = App(1)
  app.proceed()
  app.steer(:smaller)
  app.pause()
  app.proceed()
  expect app.path_after([]) == [(23, 15)]
}

// Tours the map, and checks how long the rival stands before each new aim, and how close it comes.
fn App.expect_rival(self, squares: Int, redraft: Duration) {
  var played = copy @meeting, stood = 0s, gaps = List<Int>()
  while played.verdict is none {
    (aim, amendment, proposal) = (played.rival.aim, played.amendment.shed, played.proposal.shed)
    wander(edit played)
    if amendment != aim { continue }

    if stood < redraft {
      expect played.rival.aim == aim
        and played.rival.redraft_ticks_left * 50 == (redraft - stood).ms() - 50
      stood += 50ms
    } else {
      gaps.push(played.rival.aim.distance_squared(proposal))
      stood = 0s
    }
  }

  expect gaps.min() is some(closest) and closest.isqrt() == squares
}

test "each committee has its own rival, after a defeat and in the next game too" {
  var app = App(1)
  rivals = [(6, 3500ms), (5, 2500ms), (4, 1800ms), (4, 1400ms), (2, 900ms)]
  for stage in [0, 1, 2, 3, 4, 0] {
    (squares, redraft) = rivals[stage]
    app.expect_rival(squares, redraft)
    app.lose()
    app.ask_for_rematch()
    app.expect_rival(squares, redraft)
    app.lose()
    app.proceed()
    app.expect_rival(squares, redraft)

    while not app.attend(dodges: true) {}
    if app.screen is :finale { app.proceed() }
  }
}
