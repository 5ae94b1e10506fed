// A look back at the player's shift and Marijke's, one turn at a time.
import ./flight { Turn }
import ./hall { Lane }
import ./history { History }
import ./rival
import ./shift { Move, Shift }

pub type TakeOverRefusal = her_shift | too_late

// What there is to tell of a turn. `advice` is the move that Marijke would have made instead.
pub type Story =
  | ended
  | her_move(Move)
  | same_move(Move)
  | other_move(mine: Move, advice: Move)
  | clocking_off(advice: Move)
  | after_clocking_off

pub type Debrief {
  pub readonly mine: History,
  pub readonly hers: History,
  // This can be past the end of the shorter shift.
  pub readonly turn: Turn = 0,
  pub readonly shows_hers: Bool = false,
  // Whether the last look for a miss found none.
  pub readonly is_out_of_misses: Bool = false,
  // Why the last try at taking over was refused, if it was.
  pub readonly refusal: TakeOverRefusal? = none,
}
  claim @turn <= max(@mine.steps.size, @hers.steps.size)
  // Only the latest reason why a key did nothing is kept.
  claim not @is_out_of_misses or @refusal is none
  // Looking changes neither shift.
  claim every method { @mine == old @mine and @hers == old @hers }
  // Nothing goes back without showing it, unless the first turn was already shown.
  claim every method {
    if @turn < old @turn {
      @shown_turn() < (old self).shown_turn() or @shown_turn() == 0
    }
  }

pub fn Debrief.new(take mine: History, take hers: History) -> Debrief { Debrief { mine, hers } }

fn Debrief.shown(self) -> read History {
  if @shows_hers { @hers } else { @mine }
}

// The turn that the shown shift is at, which is never past its end.
spec fn Debrief.shown_turn(self) -> Int {
  min(@turn, if @shows_hers { @hers.steps.size } else { @mine.steps.size })
}

// The shift that's shown, as it stood on this turn.
pub fn Debrief.moment(self) -> read Shift { @shown().at(@turn) }

pub fn Debrief.story(self) -> Story {
  move = @shown().move_at(@turn) else return :ended
  if @shows_hers { return :her_move(move) }
  if @mine.is_after_clocking_off(@turn) { return :after_clocking_off }

  advice = rival.choose(@moment())
  if @mine.clocked_off == @turn { return :clocking_off(advice) }
  if is_same_move(advice, move, @moment()) { :same_move(move) } else { :other_move(move, advice) }
}

// It makes no difference which of two identical lanes a move uses.
fn is_same_move(one: Move, other: Move, shift: Shift) -> Bool {
  match (one, other) {
    (:park(lane), :park(other_lane)) | (:release(lane), :release(other_lane)) =>
      flights_in(lane, shift) == flights_in(other_lane, shift)
    else => one == other
  }
}

fn flights_in(lane: Lane, shift: Shift) -> List<Size> {
  shift.hall.lanes[lane].map(bag => bag.flight)
}

// Stops at the first turn, and at the end of the longer shift.
pub fn Debrief.go_by(edit self, turns: Int) {
  // Going back counts from what's shown, and takes both shifts to the same turn.
  claim if turns < 0 { @turn == max((old self).shown_turn() + turns, 0) }
  claim if turns >= 0 {
    @turn == min(old @turn + turns, max(@mine.steps.size, @hers.steps.size))
  }

  from = if turns < 0 { min(@turn, @shown().steps.size) } else { @turn }
  @turn = (from + turns).clamp(0, max(@mine.steps.size, @hers.steps.size))
  @forget_reasons()
}

pub fn Debrief.switch_shift(edit self) {
  @shows_hers = not @shows_hers
  @forget_reasons()
}

// Goes to the next turn of the shown shift on which a flight closed without all of its bags.
pub fn Debrief.go_to_next_miss(edit self) {
  for turn in @turn + 1..=@shown().steps.size {
    if not @shown().at(turn).closed_short().is_empty() { return @go_by(turn - @turn) }
  }

  @forget_reasons()
  @is_out_of_misses = true
}

// Why the player can't play on from here, or none if they can.
pub fn Debrief.why_not_take_over(self) -> TakeOverRefusal? {
  if @shows_hers { return :her_shift }
  if @turn >= @mine.steps.size or @mine.is_after_clocking_off(@turn) { :too_late } else { none }
}

pub fn Debrief.note_refusal(edit self, refusal: TakeOverRefusal) {
  @forget_reasons()
  @refusal = refusal
}

fn Debrief.forget_reasons(edit self) {
  @is_out_of_misses = false
  @refusal = none
}
