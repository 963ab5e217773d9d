// One meeting, from the opening of the debate to the count.
import random
import ./council { Councilor, Crossing }
import ./motion { Motion }
import ./rival { Rival, Tactics }
import ./sheds { Direction, Shed }
import ./speech { Speech }
import ./ticks { Tick }

pub const debate_ticks = 60 * ticks.per_second
pub const countdown_ticks = 5 * ticks.per_second

pub const speeches_per_committee = 2
pub type SpeechCount = Int where 0 <= it <= speeches_per_committee

// The player's right to speak.
pub data Floor {
  speeches_left: SpeechCount,
  is_requested: Bool = false,
  // When each of the player's speeches began.
  taken_at: List<Tick> = [],
}

// The player speaks next if they've asked to, which spends a speech. Otherwise a councilor does.
fn Floor.next_speech(
  edit self,
  now: Tick,
  councilors: [Councilor],
  proposal: Shed,
  club_shed: Shed,
  edit rng: random.Rng,
) -> Speech {
  if not @is_requested { return Speech(now, councilors.size, edit rng) }

  @is_requested = false
  @speeches_left -= 1
  @taken_at.push(now)
  Speech.by_player(now, councilors, proposal, club_shed, edit rng)
}

// The chair calls the vote if the debate runs out of time.
pub type Caller = player | chair
pub data Call { tick: Tick, caller: Caller }

pub type Verdict = carried | lost

// The claims in this file give their times as figures, and avoid the code's constants and helpers,
// so that a slip in one of those can't change a claim too. There are 20 ticks to a second.
// - A speech begins every 110 ticks, and lands 80 ticks after it begins.
// - The chair calls the vote at tick 1200, and a vote is counted 100 ticks after it's called.
pub type Meeting {
  pub readonly now: Tick = 0,
  pub readonly councilors: List<Councilor>,
  pub readonly proposal: Motion,
  pub readonly amendment: Motion,
  pub readonly club_shed: Shed,
  pub readonly rival: Rival,
  pub readonly speech: Speech,
  pub readonly floor: Floor,
  pub readonly crossings: List<Crossing>,
  pub readonly call: Call? = none,
  pub readonly verdict: Verdict? = none,
  rng: random.Rng,
}
  // Nobody is ever on the side of the farther motion.
  claim every councilor in @councilors {
    council.backs_the_nearer(councilor, councilor.side, @proposal.shed, @amendment.shed)
  }

  claim council.stand_apart(@councilors)

  // A new speaker rises every five and a half seconds, and sways half of their listeners.
  claim @speech.began == @now - @now % 110 and @speech.is_heard_by(@councilors.size)

  // The player only ever speaks for the club's shed.
  claim if @speech.speaker is :player(shed) { shed == @club_shed and @speech.argument is :rally }

  // A request for the floor can always be met, in time for the count.
  claim if @floor.is_requested {
    @floor.speeches_left > 0 and @verdict is none and is_in_time(@now, @call)
  }

  // Every speech that the player has spent lands, four seconds after it began, by the count. That
  // holds however soon the vote is called.
  claim every began in @floor.taken_at { began + 80 <= (@call?.tick else @now) + 100 }

  // The vote is called within a minute, and counted exactly five seconds later.
  claim if @call is some(call) {
    call.tick <= 1200
      and call.tick <= @now <= call.tick + 100
      and (@verdict is not none) == (@now == call.tick + 100)
  } else {
    @now < 1200 and @verdict is none
  }

  // The proposal is carried exactly when more than half of all the seats back it.
  claim if @verdict is some(verdict) {
    (verdict is :carried)
      == (2 * @councilors.count(councilor => councilor.side is :proposal) > @councilors.size)
  }

// The next speech to begin after `now` would land by the count, or the vote hasn't been called.
spec fn is_in_time(now: Int, call: Call?) -> Bool {
  if call is some(called) { now - now % 110 + 110 + 80 <= called.tick + 100 } else { true }
}

pub fn Meeting.new(
  take councilors: List<Councilor>,
  proposal: Shed,
  amendment: Shed,
  club_shed: Shed,
  tactics: Tactics,
  seed: u64,
  speeches_left: SpeechCount = speeches_per_committee,
) -> Meeting {
  require not councilors.is_empty()
  proved require council.stand_apart(councilors)

  claim council.is_true_record(result.crossings, old councilors, result.councilors, 0)
  claim every seat, councilor in result.councilors {
    councilor.ideal == (old councilors)[seat].ideal
      and council.backs_the_nearer(councilor, (old councilors)[seat].side, proposal, amendment)
  }

  claim result.now == 0 and result.call is none
  claim result.proposal.shed == proposal and result.amendment.shed == amendment
  claim result.club_shed == club_shed and result.floor.speeches_left == speeches_left
  claim not result.floor.is_requested and result.floor.taken_at.is_empty()
  claim result.speech.speaker is :councilor(_)

  // The rival learns nothing from the seed.
  claim result.rival == Rival(tactics, amendment)

  var rng = random.new(seed)
  speech = Speech(0, councilors.size, edit rng)
  crossings = council.canvass(edit councilors, proposal, amendment, 0)
  Meeting {
    councilors,
    proposal: Motion(proposal),
    amendment: Motion(amendment),
    club_shed,
    rival: Rival(tactics, amendment),
    speech,
    floor: Floor { speeches_left },
    crossings,
    rng,
  }
}

// The same meeting, for a player who has this many speeches left.
pub fn Meeting.with_speeches_left(self, speeches_left: SpeechCount) -> Meeting {
  require not @floor.is_requested

  claim result.floor == Floor { ..@floor, speeches_left }
  claim identical(self, Meeting { ..result, floor: @floor })

  Meeting { ..self, floor: Floor { ..@floor, speeches_left } }
}

// The tick of the count. Until the vote is called, this supposes that it's left to the chair.
fn count_tick(call: Call?) -> Int { (call?.tick else debate_ticks) + countdown_ticks }

// Whether the speech that follows `current` would land by the count. That's always false after the
// count, since the meeting stops there, before the next speech has even begun.
fn has_time_for_next_speech(current: Speech, call: Call?) -> Bool {
  current.next_landing() <= count_tick(call)
}

// Starts the countdown. Calling again doesn't restart it. A request for the floor lapses, unspent,
// if that leaves too little time for the speech to land.
pub fn Meeting.call_vote(edit self) {
  claim @call == (old @call else Call { tick: @now, caller: :player })
  claim @floor.is_requested == (old @floor.is_requested and is_in_time(@now, @call))
  claim identical(self, Meeting { ..old self, call: @call, floor: @floor })
  claim @floor == Floor { ..old @floor, is_requested: @floor.is_requested }

  if @call is not none { return }

  call = Call { tick: @now, caller: :player }
  if not has_time_for_next_speech(@speech, call) { @floor.is_requested = false }
  @call = call
}

pub fn Meeting.can_ask_for_floor(self) -> Bool {
  @floor.speeches_left > 0 and not @floor.is_requested and has_time_for_next_speech(@speech, @call)
}

// Makes the next speech the player's, if they have one left and it would land by the count.
pub fn Meeting.ask_for_floor(edit self) {
  claim @floor.is_requested
    == (@floor.speeches_left > 0 and @verdict is none and is_in_time(@now, @call))
  claim identical(self, Meeting { ..old self, floor: @floor })
  claim @floor == Floor { ..old @floor, is_requested: @floor.is_requested }

  if @can_ask_for_floor() { @floor.is_requested = true }
}

// The time until the count or, if the vote hasn't been called, until the chair calls it.
pub fn Meeting.ticks_left(self) -> Int {
  claim @now + result == if @call is some(call) { call.tick + 100 } else { 1200 }
  claim result >= 0 and (result == 0) == (@verdict is not none)

  deadline = if @call is none { debate_ticks } else { count_tick(@call) }
  deadline - @now
}

// By seat, the way that each councilor will next drift before this speech or the meeting is over.
pub fn Meeting.drifts_to_come(self) -> List<Direction?> {
  // A vote that's called from now on is counted too late to cut this speech off.
  @speech.drifts_to_come(@councilors, @now, until: count_tick(@call))
}

// Plays one tick, in which the player asks for this step.
pub fn Meeting.tick(edit self, step: Direction?) {
  claim if old @verdict is none { @now == old @now + 1 } else { identical(self, old self) }
  claim @club_shed == old @club_shed
  claim if old @call is not none or @now < 1200 {
    @call == old @call
  } else {
    @call == Call { tick: 1200, caller: :chair }
  }

  claim if old @verdict is none {
    motion.obeys_speed_limit(old @proposal, @proposal)
      and motion.obeys_speed_limit(old @amendment, @amendment)
  }

  // Whenever the speed limit allows, the proposal goes where the player asks, and the amendment
  // goes toward the aim that's on the map. Neither goes anywhere else.
  claim if old @verdict is none {
    motion.follows(old @proposal, @proposal, step)
      and motion.follows(old @amendment, @amendment, (old @amendment.shed).direction_to(@rival.aim))
  }

  claim if rival.is_committed(old @rival, old @amendment.shed) { @rival.aim == old @rival.aim }
  claim if old @verdict is none {
    rival.plans_on(old @rival, @rival, old @councilors, old @proposal.shed, old @amendment.shed)
  }

  claim @councilors.size == old @councilors.size
  claim every seat, councilor in @councilors {
    council.backs_the_nearer(
      councilor,
      (old @councilors)[seat].side,
      @proposal.shed,
      @amendment.shed,
    )
  }

  // Every speech runs its course, and nothing else moves a councilor.
  claim @speech == old @speech or @speech.began == old @now + 1
  claim if old @verdict is none {
    every seat in 0..@councilors.size {
      (old @speech).accounts_for(seat, old @councilors, @councilors, @now)
    }
  }

  // The next speech is the player's exactly when they've asked for it. It's spent and recorded as
  // it begins, and sways those who are then nearest. Until then the request waits, even if the
  // chair calls the vote, since that leaves time for it.
  spec player_rises = old @floor.is_requested and (old @now + 1) % 110 == 0
  claim if @speech.began == old @now + 1 {
    (@speech.speaker is :player(_)) == old @floor.is_requested
  }

  claim if player_rises {
    @floor.speeches_left == old @floor.speeches_left - 1
      and @floor.taken_at == old @floor.taken_at + [@now]
      and @speech.sways_the_nearest(@councilors, @proposal.shed)
  } else {
    @floor.speeches_left == old @floor.speeches_left and @floor.taken_at == old @floor.taken_at
  }

  claim @floor.is_requested == (old @floor.is_requested and not player_rises)

  // The player's speech moves only those whom it swayed, and only one step nearer the club's shed.
  claim if old @speech.speaker is :player(_) {
    every seat in 0..@councilors.size {
      (from, to) = ((old @councilors)[seat].ideal, @councilors[seat].ideal)
      to == from
        or ((old @speech).swayed.has(seat)
          and from.steps_to(to) == 1
          and to.steps_to(@club_shed) == from.steps_to(@club_shed) - 1)
    }
  }

  // The record keeps what it had, and gains exactly this tick's changes of side.
  claim old @crossings.size <= @crossings.size
    and @crossings[..old @crossings.size] == old @crossings
  claim council.is_true_record(
    @crossings[old @crossings.size..],
    old @councilors,
    @councilors,
    @now,
  )

  if @verdict is not none { return }

  @now += 1

  // The rival goes first, so that it can't answer a step that isn't on the map yet.
  @amendment.tick(@rival.choose_step(@councilors, @proposal.shed, @amendment.shed))
  @proposal.tick(step)

  @speech.sway(edit @councilors, @now)
  if @speech.is_over(@now) {
    @speech = @floor.next_speech(@now, @councilors, @proposal.shed, @club_shed, edit @rng)
  }

  @crossings.append(council.canvass(edit @councilors, @proposal.shed, @amendment.shed, @now))

  if @call is none and @now == debate_ticks { @call = Call { tick: @now, caller: :chair } }
  if @now == count_tick(@call) { @verdict = count_vote(@councilors) }
}

fn count_vote(councilors: [Councilor]) -> Verdict {
  if council.has_majority(councilors) { :carried } else { :lost }
}
