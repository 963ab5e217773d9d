// The game around a meeting: how far the shed has got, which screen is up, and the keys that wait.
import random
import ./agenda { StageNumber }
import ./club { Club }
import ./meeting { Meeting, SpeechCount, speeches_per_committee }
import ./motion { Motion }
import ./rival { Rival }
import ./score { Award }
import ./sheds { Direction, Shed }
import ./step_queue { StepQueue }

pub type Screen = briefing | playing | paused | verdict | minutes | finale

pub type App {
  pub readonly screen: Screen = :briefing,
  // Whether the player is being asked if they mean to quit. The screen waits behind the question.
  pub readonly is_confirming_quit: Bool = false,
  pub readonly stage: StageNumber = 0,
  pub readonly defeats: Size = 0,
  pub readonly defeats_in_committee: Size = 0,
  // One for each committee before this one, in order.
  earlier_awards: List<Award> = [],
  pub readonly meeting: Meeting,
  // That meeting as it opened, for a rematch.
  opening: Meeting,
  steps: StepQueue = StepQueue(),
  // How many speeches the player made in this committee's earlier meetings.
  earlier_speeches: ProofOnly<Int> = proof_only(0),
  club: Club,
  rng: random.Rng,
}
  claim @meeting.councilors.size == agenda.stages[@stage].seats
  claim has_rival_for(@meeting, @stage)

  // The result is shown as soon as the votes are counted, and never before.
  claim (@meeting.verdict is not none) == (@screen is :verdict | :minutes | :finale)

  claim @earlier_awards.size == @stage

  // However often a committee meets, it allows the player two speeches in all.
  claim @earlier_speeches >= 0
    and @earlier_speeches + @meeting.floor.taken_at.size + @meeting.floor.speeches_left == 2

  // The meeting that's kept for a rematch is one of this committee's, and hasn't begun.
  claim is_opening_for(@opening, @stage, @earlier_awards)
    and @opening.club_shed == @meeting.club_shed

  // Only the last committee's vote builds the shed.
  claim if @screen is :finale { @stage == 4 and @meeting.verdict == :carried }

// The rival has the distance and the redrafting time that NOTES.md gives it in this committee. They
// are written out again here, so that a slip in the agenda can't change both.
spec fn has_rival_for(meeting: Meeting, stage: StageNumber) -> Bool {
  meeting.rival.tactics.standoff == [6, 5, 4, 4, 2][stage]
    and 50 * meeting.rival.tactics.redraft_ticks == [3500, 2500, 1800, 1400, 900][stage]  // in ms
}

spec fn is_opening_for(meeting: Meeting, stage: StageNumber, awards: [Award]) -> Bool {
  stage <= awards.size
    and meeting.councilors.size == agenda.stages[stage].seats
    and meeting.proposal.shed
      == if stage == 0 { agenda.first_proposal } else { awards[stage - 1].shed }
    and has_rival_for(meeting, stage)
    and meeting.rival == Rival(meeting.rival.tactics, meeting.amendment.shed)
    and meeting.now == 0
    and meeting.call is none
    and meeting.floor.taken_at.is_empty()
    and not meeting.floor.is_requested
}

pub fn App.new(seed: Int, named_shed: Shed? = none) -> App {
  claim result.screen is :briefing and result.stage == 0 and result.defeats == 0
  claim result.meeting.now == 0 and result.meeting.call is none
  claim result.defeats_in_committee == 0 and result.meeting.proposal.shed == agenda.first_proposal
  claim result.meeting.floor.speeches_left == 2 and not result.meeting.floor.is_requested
  claim identical(result.opening, result.meeting)

  new_game(Club(seed, named_shed), random.new(seed))
}

// Only the club and the random numbers carry on from one game to the next, so that each differs.
fn new_game(take club: Club, take rng: random.Rng) -> App {
  meeting = next_meeting([], club.choose_shed(), speeches_per_committee, edit rng)
  App { meeting, opening: meeting, club, rng }
}

pub fn App.is_carried(self) -> Bool { @meeting.verdict == :carried }

// What carrying would earn now.
pub fn App.worth(self) -> Award {
  claim result.shed == @meeting.proposal.shed
  claim result.points()
    == score.earned(@meeting.proposal.shed, @meeting.club_shed, @defeats_in_committee)

  Award.of(@meeting, @defeats_in_committee)
}

// One for each committee that has carried, in order.
pub fn App.awards(self) -> List<Award> {
  // A committee earns its points once, at its winning count, and they're what that was worth.
  claim result.size == @stage + if @meeting.verdict == :carried { 1 } else { 0 }
  claim if @meeting.verdict == :carried {
    result[@stage] == Award.of(@meeting, @defeats_in_committee)
  }

  if @is_carried() { @earlier_awards + [@worth()] } else { @earlier_awards }
}

// The game may do just these three things to a meeting, so a meeting's own claims hold in the game.
spec fn after_call(before: Meeting) -> Meeting {
  var after = copy before
  after.call_vote()
  after
}

spec fn after_request(before: Meeting) -> Meeting {
  var after = copy before
  after.ask_for_floor()
  after
}

spec fn after_tick(before: Meeting, step: Direction?) -> Meeting {
  var after = copy before
  after.tick(step)
  after
}

// In the same way, these two bring the claims about the waiting steps into the game.
spec fn after_adding(before: StepQueue, direction: Direction) -> StepQueue {
  var after = copy before
  after.add(direction)
  after
}

spec data Turn { step: Direction?, rest: StepQueue }

spec fn next_turn(before: StepQueue, proposal: Motion) -> Turn {
  var rest = copy before
  step = rest.next_step(proposal)
  Turn { step, rest }
}

pub fn App.steer(edit self, direction: Direction) {
  claim identical(self, App { ..old self, steps: after_adding(old @steps, direction) })

  @steps.add(direction)
}

pub fn App.call_vote(edit self) {
  claim identical(self, App { ..old self, meeting: after_call(old @meeting) })

  @meeting.call_vote()
}

pub fn App.ask_for_floor(edit self) {
  claim identical(self, App { ..old self, meeting: after_request(old @meeting) })

  @meeting.ask_for_floor()
}

pub fn App.tick(edit self) {
  claim @stage == old @stage and @defeats == old @defeats
  claim @defeats_in_committee == old @defeats_in_committee
  claim identical(@opening, old @opening)

  // Only a winning count changes the score, and it adds what the proposal is then worth.
  claim if old @meeting.verdict is none and @meeting.verdict == :carried {
    @awards() == old @awards() + [@worth()]
  } else {
    @awards() == old @awards()
  }

  // The game adds no time and no speed to the meeting's, and holds back no step that's allowed.
  claim if old @meeting.verdict is none {
    @meeting.now == old @meeting.now + 1
      and motion.obeys_speed_limit(old @meeting.amendment, @meeting.amendment)
      and motion.follows(old @meeting.proposal, @meeting.proposal, (old @steps.waiting).first())
  } else {
    identical(@meeting, old @meeting)
  }

  // The meeting is given the step whose turn has come, and the rest go on waiting.
  spec turn = next_turn(old @steps, old @meeting.proposal)
  claim identical(@steps, turn.rest) and identical(@meeting, after_tick(old @meeting, turn.step))

  claim @screen == if @meeting.verdict is none { old @screen } else { Screen.verdict }

  @meeting.tick(@steps.next_step(@meeting.proposal))
  if @meeting.verdict is not none { @screen = :verdict }
}

pub fn App.pause(edit self) {
  claim @screen == if old @screen is :playing { Screen.paused } else { old @screen }
  claim identical(self, App { ..old self, screen: @screen })

  if @screen is :playing { @screen = :paused }
}

pub fn App.shows_map(self) -> Bool { @screen is :playing | :paused | :verdict }

// As a pause does, the question drops the steps that are waiting.
pub fn App.ask_to_quit(edit self) {
  claim @is_confirming_quit and @steps.waiting.is_empty()
  claim identical(self, App { ..old self, is_confirming_quit: true, steps: @steps })

  @is_confirming_quit = true
  @steps.clear()
}

pub fn App.cancel_quit(edit self) {
  claim identical(self, App { ..old self, is_confirming_quit: false })

  @is_confirming_quit = false
}

// Goes on to the next screen.
pub fn App.proceed(edit self) {
  // A win moves on by one committee, and a defeat is counted and repeats the same one.
  claim match old @screen {
    :minutes if old @meeting.verdict == :lost => {
      @screen is :briefing and @stage == old @stage and @defeats == old @defeats + 1
    }
    :minutes if old @stage < 4 => {
      @screen is :briefing and @stage == old @stage + 1 and @defeats == old @defeats
    }
    :minutes => @screen is :finale and @defeats == old @defeats
    :finale => @screen is :briefing and @stage == 0 and @defeats == 0
    :verdict => @screen is :minutes and @stage == old @stage and @defeats == old @defeats
    else => @screen is :playing and @stage == old @stage and @defeats == old @defeats
  }

  // A meeting is left as it is until the next one opens.
  claim if @screen is :briefing {
    @meeting.now == 0 and @meeting.call is none
  } else {
    identical(@meeting, old @meeting)
  }

  // Each meeting is kept as it opens, until the next one does.
  claim identical(@opening, if @screen is :briefing { @meeting } else { old @opening })

  // Every meeting of a committee opens at the shed that the one before carried.
  claim if @screen is :briefing {
    @meeting.proposal.shed
      == if @stage == 0 { agenda.first_proposal } else { @awards()[@stage - 1].shed }
  }

  // A defeat counts against its own committee alone, and only a new game takes points away.
  claim @defeats_in_committee
    == if @screen is not :briefing {
      old @defeats_in_committee
    } else if old @meeting.verdict == :lost {
      old @defeats_in_committee + 1
    } else {
      0
    }

  claim if old @screen is :finale { @awards().is_empty() } else { @awards() == old @awards() }

  // A defeat gives no speech back, and no request is carried over.
  claim if @screen is :briefing {
    @meeting.floor.speeches_left
        == if old @meeting.verdict == :lost { old @meeting.floor.speeches_left } else { 2 }
      and @meeting.floor.taken_at.is_empty()
      and not @meeting.floor.is_requested
  }

  // The club wants one shed for the whole game.
  claim if old @screen is not :finale { @meeting.club_shed == old @meeting.club_shed }

  @steps.clear()
  match @screen {
    :briefing | :playing | :paused => @screen = :playing
    :verdict => @screen = :minutes
    :minutes if @awards().size == agenda.stages.size => @screen = :finale
    :minutes => {
      @go_on_to(
        next_meeting(@awards(), @meeting.club_shed, @speeches_for_next_meeting(), edit @rng)
      )
    }
    :finale => self = new_game(@club, @rng)
  }
}

pub fn App.offers_rematch(self) -> Bool { @screen is :minutes and @meeting.verdict == :lost }

// Goes from the minutes of a defeat to the briefing for that same meeting. The speeches that the
// player made in it stay spent, since a committee allows only two.
pub fn App.ask_for_rematch(edit self) {
  spec is_granted = old @screen is :minutes and old @meeting.verdict == :lost
  claim if not is_granted { identical(self, old self) }

  // The meeting is as it opened in all but the speeches left, and is kept for another rematch.
  claim if is_granted {
    @screen is :briefing
      and identical(@meeting, (old @opening).with_speeches_left(old @meeting.floor.speeches_left))
      and identical(@opening, @meeting)
  }

  // Everyone is on the square and the side where they began, and no speech is given back.
  claim if is_granted {
    @meeting.councilors == old @opening.councilors
      and @meeting.proposal == old @opening.proposal
      and @meeting.amendment == old @opening.amendment
      and @meeting.floor.speeches_left == old @meeting.floor.speeches_left
  }

  // The defeat counts just as it does before a new council.
  claim if is_granted {
    @defeats == old @defeats + 1 and @defeats_in_committee == old @defeats_in_committee + 1
  }

  // No points are taken from the score, and no council from the seed.
  claim @stage == old @stage and @awards() == old @awards()
  claim identical(@rng, old @rng) and identical(@club, old @club)

  if @offers_rematch() {
    @go_on_to(@opening.with_speeches_left(@speeches_for_next_meeting()))
  }
}

fn App.speeches_for_next_meeting(self) -> SpeechCount {
  if @is_carried() { speeches_per_committee } else { @meeting.floor.speeches_left }
}

// Records how this meeting ended, and goes to the briefing for the next.
fn App.go_on_to(edit self, take next: Meeting) {
  require @meeting.verdict is not none
  proved require @awards().size < agenda.stages.size
  proved require is_opening_for(next, @awards().size, @awards())
  proved require next.club_shed == @meeting.club_shed
  proved require next.floor.speeches_left == @speeches_for_next_meeting()

  if @is_carried() {
    @earlier_awards = @awards()
    @defeats_in_committee = 0
    @earlier_speeches = proof_only(0)
  } else {
    @defeats += 1
    @defeats_in_committee += 1
    @earlier_speeches = proof_only(@earlier_speeches + @meeting.floor.taken_at.size)
  }

  @stage = stage_after(@earlier_awards)
  @meeting = next
  @opening = @meeting
  @screen = :briefing
}

// The first committee that hasn't carried.
fn stage_after(awards: [Award]) -> StageNumber { awards.size }

// Opens a meeting of that committee, at the last shed that was carried.
fn next_meeting(
  awards: [Award],
  club_shed: Shed,
  speeches_left: SpeechCount,
  edit rng: random.Rng,
) -> Meeting {
  proposal = awards.last()?.shed else agenda.first_proposal
  agenda.stages[stage_after(awards)].open_meeting(proposal, club_shed, speeches_left, edit rng)
}
