// The baggage hall: where every bag is, and the ways it can get from one place to the next.
// The hall knows nothing of the time, so its caller says what the sorter does with a bag.

pub const lane_count = 4
pub const lane_capacity = 6

pub type Lane = Int where 0 <= it < lane_count

// Tags count up from 0, in the order of check-in. `flight` is a position in the shift's flights.
pub data Bag { tag: Size, flight: Size }

// What the sorter does with a bag.
pub type Fate = loaded | sent_back | missed

pub type Refusal = nothing_waiting | lane_full(Lane) | lane_empty(Lane)

// In each list, the first bag is the one that has been there longest, and is the next to leave.
pub type Hall {
  pub readonly checked_in: Size = 0,
  pub readonly waiting: List<Bag> = [],
  pub readonly lanes: [List<Bag>; lane_count] = [[], [], [], []],
  pub readonly circling: List<Bag> = [],
  pub readonly loaded: List<Bag> = [],
  pub readonly missed: List<Bag> = [],
}
  // Each bag that has checked in is in exactly one place, and there are no other bags.
  claim every tag: Int {
    tagged(@waiting, tag)
        + @lanes.sum(bags => tagged(bags, tag))
        + tagged(@circling, tag)
        + tagged(@loaded, tag)
        + tagged(@missed, tag)
      == if 0 <= tag < @checked_in { 1 } else { 0 }
  }
  claim every bags in @lanes { bags.size <= lane_capacity }
  // Being loaded or missed is final.
  claim every method {
    (old @loaded).is_prefix_of(@loaded) and (old @missed).is_prefix_of(@missed)
  }
  // A bag never changes its flight.
  claim every method {
    every bag: Bag {
      if (old self).holds(bag) { @holds(bag) }
    }
  }
  claim every method except [check_in] {
    every flight: Size { @bags_for(flight) == (old self).bags_for(flight) }
  }

spec fn tagged(bags: [Bag], tag: Int) -> Int { bags.count(bag => bag.tag == tag) }

// Whether this tag is in any of the five places, on a bag for this flight.
pub spec fn Hall.holds(self, bag: Bag) -> Bool { @count(each => each == bag) > 0 }

pub spec fn Hall.bags_for(self, flight: Int) -> Int { @count(bag => bag.flight == flight) }

spec fn Hall.count(self, is_counted: fn(Bag) -> Bool) -> Int {
  @waiting.count(is_counted)
    + @lanes.sum(bags => bags.count(is_counted))
    + @circling.count(is_counted)
    + @loaded.count(is_counted)
    + @missed.count(is_counted)
}

pub fn Hall.new() -> Hall { Hall {} }

pub fn Hall.check_in(edit self, flight: Size) {
  claim every other: Size {
    @bags_for(other) == (old self).bags_for(other) + if other == flight { 1 } else { 0 }
  }

  @waiting.push(Bag { tag: @checked_in, flight })
  @checked_in += 1
}

// Moves the first waiting bag to the back of a lane.
pub fn Hall.park(edit self, lane: Lane) {
  claim fails == ((old @waiting).is_empty() or (old @lanes)[lane].size == lane_capacity)
  claim if fails { self == old self }
  claim if succeeds { @lanes[lane] == (old @lanes)[lane] + [(old @waiting)[0]] }

  if @waiting.is_empty() { fail Refusal.nothing_waiting }
  if @lanes[lane].size == lane_capacity { fail Refusal.lane_full(lane) }
  @lanes[lane].push(@waiting.remove(0))
}

// Sends all of a lane's bags onto the loop, behind those that are already circling.
pub fn Hall.release(edit self, lane: Lane) {
  claim fails == (old @lanes)[lane].is_empty()
  claim if fails { self == old self }
  claim @lanes[lane].is_empty() and @circling == old @circling + (old @lanes)[lane]

  if @lanes[lane].is_empty() { fail Refusal.lane_empty(lane) }
  @circling.append(replace(edit @lanes[lane], []))
}

// Takes the first bag off the loop.
pub fn Hall.sort(edit self, fate: Fate) {
  require not @circling.is_empty()

  bag = @circling.remove(0)
  match fate {
    :loaded => @loaded.push(bag)
    :sent_back => @waiting.push(bag)
    :missed => @missed.push(bag)
  }
}

// Gives up on the waiting bags whose flights have closed, and keeps the others in order.
// `is_closed` has an entry for each flight.
pub fn Hall.remove_late(edit self, is_closed: [Bool]) {
  @missed.extend(@waiting.filter(bag => is_closed[bag.flight]))
  @waiting.retain(bag => not is_closed[bag.flight])
}

// The bags that are neither loaded nor missed yet.
pub fn Hall.in_hand(self) -> List<Bag> {
  claim result.size == @circling.size + @lanes.sum(bags => bags.size) + @waiting.size
  claim every bag: Bag {
    result.has(bag)
      == (@circling.has(bag) or @lanes.any(bags => bags.has(bag)) or @waiting.has(bag))
  }

  @circling + @lanes.flat_map(bags => bags) + @waiting
}

pub fn Hall.is_clear(self) -> Bool {
  @waiting.is_empty() and @circling.is_empty() and @lanes.all(bags => bags.is_empty())
}

// Gives up on every bag that's still in hand.
pub fn Hall.clear_out(edit self) {
  claim @is_clear()
  claim every bag in @missed { (old @missed).has(bag) or (old self).in_hand().has(bag) }
  claim every bag in old @circling { @missed.has(bag) }

  @missed.append(replace(edit @circling, []))
  for lane in 0..lane_count { @missed.append(replace(edit @lanes[lane], [])) }
  @missed.append(replace(edit @waiting, []))
}
