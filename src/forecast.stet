// What will become of bags on the loop, going by the board and the notices that are on it.
import ./hall { Bag, Fate, Lane }
import ./shift { Shift, fate_at }

// The fates of the circling bags, in the order that they reach the sorter.
pub fn of_loop(shift: Shift) -> List<Fate> { fates(shift, shift.hall.circling, 0) }

// The fates of a lane's bags, if it's released on this turn.
pub fn of_lane(shift: Shift, lane: Lane) -> List<Fate> {
  fates(shift, shift.hall.lanes[lane], shift.hall.circling.size)
}

// The sorter takes one bag a turn, so each bag that's ahead on the loop makes these a turn later.
fn fates(shift: Shift, bags: [Bag], ahead: Size) -> List<Fate> {
  List.filled_by(bags.size, at => {
    fate_at(shift.flights[bags[at].flight].expected().status(shift.now + ahead + at))
  })
}
