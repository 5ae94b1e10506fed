// Draws the hall as one conveyor: from the waiting belt, through the lanes, round the loop to the
// sorter, and back up to the belt.
import extra/tui { Frame, Style }
import ./forecast
import ./hall { Bag, Fate, Lane, lane_capacity, lane_count }
import ./keys { park_keys, release_keys }
import ./look
import ./shift { Shift }

const conveyor: List<Text> = [
  "    Coming",
  " ╭► Waiting╭──────────────────────────────────────────────────────────────────",
  " │         ├─ ►   ·     ·     ·     ·     ·     ·   ► ─╮",
  " │         ├─ ►   ·     ·     ·     ·     ·     ·   ► ─┤",
  " │         ├─ ►   ·     ·     ·     ·     ·     ·   ► ─┤",
  " │         ╰─ ►   ·     ·     ·     ·     ·     ·   ► ─┤",
  " ╰─ Sorter ◄───────────────────────────────────────────╯",
]

// A bag is drawn as its flight's code, and one more column parts it from the next.
const bag_width = look.code_width + 1

// A bag in the preview has as much room again, to say when it checks in.
const arrival_width = 2 * bag_width

const belt_column = 13
const lane_column = 16
const release_key_column = 53
const summary_column = 58

// How many bags fit between the start of a belt and the screen's edge. The overview wraps both the
// waiting belt and the loop there.
const slots_per_row = (look.columns - belt_column) / bag_width

// The main screen's loop is shorter, since it ends where the lanes join it.
const loop_slots = 7

table fate_words(fate: Fate) -> (Str, Str, Style) {
  :loaded    => ("✓", "load", look.good)
  :sent_back => ("↺", "back", look.warning)
  :missed    => ("✗", "miss", look.bad)
}

// Takes eight rows.
pub fn draw(edit frame: Frame, top: Int, shift: Shift) {
  for row, line in conveyor { frame.put(0, top + row, line, look.plain) }
  draw_preview(edit frame, top, shift)
  draw_belt(edit frame, top + 1, shift, shift.hall.waiting, [], slots_per_row)
  for lane in 0..lane_count { draw_lane(edit frame, top + 2 + lane, shift, lane) }

  loop_row = top + 2 + lane_count
  draw_belt(edit frame, loop_row, shift, shift.hall.circling, forecast.of_loop(shift), loop_slots)
  draw_last_sorted(edit frame, loop_row + 1, shift)
}

// Draws every waiting bag, and then every circling one. The 72 bags of the largest shift take at
// most eight rows, however they're split between the two.
pub fn draw_whole_belts(edit frame: Frame, top: Int, shift: Shift) {
  hall = shift.hall
  loop_row = top + draw_whole_belt(edit frame, top, shift, "Waiting", hall.waiting, [])
  _ = draw_whole_belt(edit frame, loop_row, shift, "Loop", hall.circling, forecast.of_loop(shift))
}

// Wraps the bags like a line of text, and returns how many rows that took.
fn draw_whole_belt(
  edit frame: Frame,
  top: Int,
  shift: Shift,
  label: Str,
  bags: [Bag],
  fates: [Fate],
) -> Int {
  frame.put(1, top, label, look.strong)
  if bags.is_empty() {
    frame.put(belt_column, top, " empty", look.faint)
    return 1
  }

  frame.put(belt_column - 2, top, "◄", look.plain)
  for at, bag in bags {
    column = belt_column + (at % slots_per_row) * bag_width
    draw_bag(edit frame, column, top + at / slots_per_row, shift, bag, fates.get(at))
  }

  bags.size.ceil_div(slots_per_row)
}

fn draw_preview(edit frame: Frame, row: Int, shift: Shift) {
  if shift.preview().is_empty() { frame.put(belt_column, row, " no more bags", look.faint) }
  for at, arrival in shift.preview() {
    column = belt_column + at * arrival_width
    code = look.flight_code(shift, arrival.flight)
    frame.put(column, row, code.text, code.style)
    frame.put(column + look.code_width, row, "in {arrival.turn - shift.now}", look.faint)
  }
}

// If the bags don't all fit, the last slot counts the rest.
fn draw_belt(edit frame: Frame, row: Int, shift: Shift, bags: [Bag], fates: [Fate], slots: Size) {
  shown = if bags.size > slots { slots - 1 } else { bags.size }
  for at, bag in bags[..shown] {
    draw_bag(edit frame, belt_column + at * bag_width, row, shift, bag, fates.get(at))
  }

  if shown < bags.size {
    frame.put(belt_column + shown * bag_width, row, " +{bags.size - shown} ", look.warning)
  }
}

// The first bag in rolls to the far end, next to the way out.
fn draw_lane(edit frame: Frame, row: Int, shift: Shift, lane: Lane) {
  bags = shift.hall.lanes[lane]
  can_park = bags.size < lane_capacity and not shift.hall.waiting.is_empty()
  frame.put(belt_column, row, "{park_keys[lane]}", key_style(can_park))
  frame.put(release_key_column, row, "{release_keys[lane]}", key_style(not bags.is_empty()))

  fates = forecast.of_lane(shift, lane)
  for at, bag in bags {
    draw_bag(
      edit frame,
      lane_column + (lane_capacity - 1 - at) * bag_width,
      row,
      shift,
      bag,
      fates[at],
    )
  }

  var column = summary_column
  for fate in Fate.all {
    count = fates.count(each => each == fate)
    if count == 0 { continue }
    (_, verb, style) = fate_words(fate)

    // A lane that's simply not due yet shouldn't catch the eye.
    is_idle = fate is :sent_back and count == fates.size
    summary = "{count} {verb} "
    frame.put(column, row, summary, if is_idle { look.faint } else { style })
    column += summary.size
  }
}

fn key_style(is_allowed: Bool) -> Style {
  if is_allowed { look.key } else { look.faint }
}

fn draw_bag(edit frame: Frame, column: Int, row: Int, shift: Shift, bag: Bag, fate: Fate?) {
  mark = if fate is some(known) { fate_words(known).0 } else { " " }
  code = look.flight_code(shift, bag.flight, mark)
  is_too_late = shift.flights[bag.flight].window.status(shift.now) is :closed
  frame.put(column, row, code.text, if is_too_late { look.too_late } else { code.style })
}

fn draw_last_sorted(edit frame: Frame, row: Int, shift: Shift) {
  sorted = shift.last_sorted else return
  city = shift.flights[sorted.bag.flight].city.title
  story = match sorted.fate {
    :loaded => "Loaded for {city}."
    :sent_back => "Too early for {city}, so it goes round again."
    :missed => "Too late for {city}."
  }

  (mark, _, style) = fate_words(sorted.fate)
  frame.put(4, row, "{mark} {story}", style)
}
