// The styles and the wording that the parts of the screen share.
import extra/tui { Color, Run, Style }
import ./flight { Turn }
import ./shift { Shift }

pub const columns = 80
pub const rows = 24

pub const plain = Style {}
pub const faint = Style { dim: true }
pub const strong = Style { bold: true }
pub const good = Style { color: :green, bold: true }
pub const warning = Style { color: :yellow, bold: true }
pub const bad = Style { color: :red, bold: true }
pub const key = Style { color: :cyan, bold: true }

// A bag whose flight has closed.
pub const too_late = Style { color: :numbered(250), background: :numbered(238), strike: true }

// The black on yellow of a Dutch airport's signs.
pub const sign = Style { color: :numbered(16), background: :numbered(220), bold: true }

// Flights that leave one after another have colors that are far apart.
const flight_colors: List<u8> = [39, 208, 120, 213, 228, 141, 44, 203, 252, 148, 111, 180]

pub fn flight_color(flight: Size) -> Color { :numbered(flight_colors[flight % flight_colors.size]) }

pub const code_width = 5

// The code of the shift's flight at this position, dark on its color, with a space on each side.
// A bag's mark can take the place of the second space.
pub fn flight_code(shift: Shift, at: Size, mark: Str = " ") -> Run {
  Run {
    text: " {shift.flights[at].city.code}{mark}",
    style: Style { color: :numbered(16), background: flight_color(at) },
  }
}

// One row of keys, each with what it does.
pub fn key_help(keys: [(Str, Str)], gap: Size) -> List<Run> {
  keys.flat_map(((name, action)) => {
    [Run { text: name, style: key }, Run { text: " {action}{" ".repeat(gap)}" }]
  })
}

const start_minute = 5 * 60
const turn_minutes = 5

pub fn clock(turn: Turn) -> Text {
  minute = start_minute + turn * turn_minutes
  "{(minute / 60).zero_pad(2)}:{(minute % 60).zero_pad(2)}"
}

expect [0, 11, 12, 100].map(turn => clock(turn)) == ["05:00", "05:55", "06:00", "13:20"]
