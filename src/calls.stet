// What to do with the last stone of an end.
import big { Integer }
import ./chance { Chance }
import ./game { Points, stones_per_team }
import ./shots { Percent, Shot }
import ./tally { Tally }
import ./win_table { Position, WinTable, all_ways, ways_grow, winning_ways }

part proofs/calls

pub type Call =
  | take_one
  | blank
  | go_for_two(shot: Percent)  // how often we make it
  | described(Frozen<Shot>)    // shared, since each cell of the card copies its calls

pub fn Call.symbol(self) -> Text {
  match self {
    :take_one => "1"
    :blank => "B"
    :go_for_two(_) => "2"
    :described(shot) => shot.key
  }
}

pub fn Call.wording(self) -> Text {
  match self {
    :take_one => "take one"
    :blank => "blank"
    :go_for_two(_) => "go for two"
    :described(shot) => shot.name
  }
}

// How often the call scores these points, or gives them up if they're negative.
pub fn Call.percent(self, points: Points) -> Percent {
  match self {
    :take_one => if points == 1 { 100 } else { 0 }
    :blank => if points == 0 { 100 } else { 0 }
    :go_for_two(shot) => if points == 2 { shot } else if points == -1 { 100 - shot } else { 0 }
    :described(shot) => shot.percent(points)
  }
}

// The simplest comes first.
pub fn all_three(shot: Percent) -> List<Call> { [:take_one, :blank, :go_for_two(shot)] }

pub const safe_calls: List<Call> = [:take_one, :blank]

// Which calls are given when several are as good.
pub type Ties = give_all | give_simplest

// What a skip has to choose from. A file doesn't say which of its shots is simplest.
pub type Repertoire = three_calls(shot: Percent, ties: Ties) | from_file(List<Frozen<Shot>>)

pub fn Repertoire.calls(self) -> List<Call> {
  claim match self {
    :three_calls(shot, _) => result == [:take_one, :blank, :go_for_two(shot)]
    :from_file(shots) => result.size == shots.size
      and every at, shot in shots { result[at] == :described(shot) }
  }

  match self {
    :three_calls(shot, _) => all_three(shot)
    :from_file(shots) => shots.map(shot => Call.described(shot))
  }
}

// We're about to throw the last stone. `ends_left` counts this end, and `lead` is from before it.
pub data Situation { ends_left: Size, lead: i32 } where ends_left >= 1

// The ways to win after a call, out of 100 times all the ways that the later ends can go.
pub spec fn call_ways(tally: Tally, situation: Situation, call: Call) -> Int {
  opaque

  later = situation.ends_left - 1
  match call {
    :take_one => 100 * winning_ways(tally, later, situation.lead + 1, false)
    :blank => 100 * winning_ways(tally, later, situation.lead, true)
    :go_for_two(shot) => shot * winning_ways(tally, later, situation.lead + 2, false)
      + (100 - shot) * winning_ways(tally, later, situation.lead - 1, true)
    :described(shot) => range_list(-8, 9).sum(points => {
      shot.percent(points) * winning_ways(tally, later, situation.lead + points, points <= 0)
    })
  }
}

// Returns our chance of winning the game if we make this call.
pub fn call_chance(chances: WinTable, situation: Situation, call: Call) -> Chance {
  require situation.ends_left - 1 <= chances.ends()
  claim result.part.value() == call_ways(chances.tally, situation, call)
  claim result.whole.value() == 100 * all_ways(chances.tally, situation.ends_left - 1)

  var part = Integer.from_int(0)
  for points in -stones_per_team..stones_per_team + 1 {
    invariant part.value() == ways_below(chances.tally, situation, call, points)
    invariant 0
      <= part.value()
      <= percent_below(call, points) * all_ways(chances.tally, situation.ends_left - 1)

    percent = call.percent(points)
    if percent == 0 { continue }
    part = part.add(chances.chance(situation.after(points)).part.mul_int(percent))
  }

  proof results_add_up(chances.tally, situation, call)
  Chance.new(part, chances.chance(situation.after(0)).whole.mul_int(100))
}

// Where we stand if we score these points, or give them up if they're negative.
fn Situation.after(self, points: Int) -> Position {
  Position { ends_left: @ends_left - 1, lead: Int(@lead) + points, has_hammer: points <= 0 }
}

pub spec fn is_best(tally: Tally, situation: Situation, choices: [Call], call: Call) -> Bool {
  choices.has(call) and every other in choices {
    call_ways(tally, situation, other) <= call_ways(tally, situation, call)
  }
}

pub spec fn best_of(tally: Tally, situation: Situation, choices: [Call]) -> [Call] {
  choices.filter(call => is_best(tally, situation, choices, call))
}

// Returns the choice with the highest exact chance, or all of those that tie for it.
pub fn best_calls(chances: WinTable, situation: Situation, choices: [Call]) -> List<Call> {
  require situation.ends_left - 1 <= chances.ends()
  claim every call: Call {
    result.has(call) == is_best(chances.tally, situation, choices, call)
  }

  claim result == best_of(chances.tally, situation, choices)
  claim result.is_empty() == choices.is_empty()

  var best = List<Call>(), highest = Integer.from_int(0)
  for at, call in choices {
    invariant if at == 0 { highest.value() == 0 } else { best.size > 0 }
    invariant every done in choices[..at] {
      call_ways(chances.tally, situation, done) <= highest.value()
    }

    invariant best == calls_with(chances.tally, situation, choices[..at], highest.value())

    ways = call_chance(chances, situation, call).part
    proof one_more_choice(chances.tally, situation, choices, at, ways.value())
    order = ways.compare(highest)
    if order < 0 { continue }
    if order > 0 { best.clear() }
    best.push(call)
    highest = ways
  }

  best
}

fn beats(chances: WinTable, situation: Situation, call: Call, other: Call) -> Bool {
  require situation.ends_left - 1 <= chances.ends()
  claim result
    == (call_ways(chances.tally, situation, call) > call_ways(chances.tally, situation, other))

  call_chance(chances, situation, call).part.compare(call_chance(chances, situation, other).part)
    > 0
}

// The lowest whole percentage at which the two is worth the risk. No number counts as 101.
pub spec fn number_needed(tally: Tally, situation: Situation) -> Int {
  range_list(0, 101).find_where(shot => is_worth_the_risk(tally, situation, shot)) else 101
}

// Returns the lowest chance of making the two from which it's the one best call. It's none if even
// a certain two isn't.
pub fn shot_needed(chances: WinTable, situation: Situation) -> Percent? {
  require situation.ends_left - 1 <= chances.ends()

  // The risk pays from the number up. Below it, or if there's none, a safe call is no worse.
  claim every shot: Percent {
    is_worth_the_risk(chances.tally, situation, shot) == (result is some(needed) and shot >= needed)
  } by {
    // If the risk paid at a lower chance, it would also pay at the one where the search stopped.
    stopped_at = if result is some(needed) { needed - 1 } else { 100 }
    if shot <= stopped_at {
      surer_shot_is_worth_it(chances.tally, situation, shot, stopped_at)
    }
  }

  claim (result else 101) == number_needed(chances.tally, situation) by {
    if result is some(needed) { prove range_list(0, 101)[needed] == needed }
  }

  var needed: Percent? = none
  for shot in reverse 0..101 {
    invariant needed == if shot == 101 { none } else { shot }

    // The search stops at the first shot that doesn't pay, so all those above it do.
    invariant every surer in shot..101 { is_worth_the_risk(chances.tally, situation, surer) }

    if not safe_calls.all(safe => beats(chances, situation, :go_for_two(shot), safe)) { break }
    needed = shot
  }

  needed
}

pub spec fn is_worth_the_risk(tally: Tally, situation: Situation, shot: Percent) -> Bool {
  two = call_ways(tally, situation, :go_for_two(shot))
  two > call_ways(tally, situation, :take_one) and two > call_ways(tally, situation, :blank)
}

// A miss is never better than a blank. So if the risk pays at all, making the two beats missing it.
proof fn surer_shot_is_worth_it(tally: Tally, situation: Situation, shot: Percent, surer: Percent) {
  require shot <= surer
  claim if is_worth_the_risk(tally, situation, shot) { is_worth_the_risk(tally, situation, surer) }

  ways_grow(tally, situation.ends_left - 1, situation.lead - 1, situation.lead, true)
}

// ## Advice that would throw a game away

pub proof fn takes_the_winning_point(chances: WinTable, shot: Percent) {
  claim best_calls(chances, Situation { ends_left: 1, lead: 0 }, all_three(shot)).has(:take_one)

  // Taking one is certain to win, and no call can do better.
  level = Situation { ends_left: 1, lead: 0 }
  prove every other in all_three(shot) {
    call_ways(chances.tally, level, other) <= 100 * all_ways(chances.tally, 0)
  }
}

// Blanking the last end from behind loses, so it's only listed when every call does.
pub proof fn never_blanks_the_game_away(
  chances: WinTable,
  situation: Situation,
  shot: Percent,
  other: Call,
) {
  require situation.ends_left == 1, situation.lead < 0, all_three(shot).has(other)
  claim if best_calls(chances, situation, all_three(shot)).has(:blank) {
    call_chance(chances, situation, other).part.value() == 0
  }
}
