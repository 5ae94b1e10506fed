// A flight: when it takes bags, and how a delay changes that.

// Time is counted in turns, from 0 at the start of the shift.
pub type Turn = Size

pub table City | code: Str | title: Str {
  athens       | "ATH"     | "Athens"
  bonaire      | "BON"     | "Bonaire"
  curacao      | "CUR"     | "Curaçao"
  dublin       | "DUB"     | "Dublin"
  edinburgh    | "EDI"     | "Edinburgh"
  faro         | "FAO"     | "Faro"
  geneva       | "GVA"     | "Geneva"
  helsinki     | "HEL"     | "Helsinki"
  istanbul     | "IST"     | "Istanbul"
  new_york     | "JFK"     | "New York"
  krakow       | "KRK"     | "Kraków"
  lisbon       | "LIS"     | "Lisbon"
  madrid       | "MAD"     | "Madrid"
  nairobi      | "NBO"     | "Nairobi"
  oslo         | "OSL"     | "Oslo"
  prague       | "PRG"     | "Prague"
}

pub type Status = early | open | closed

// A flight takes bags from the turn that it opens, up to but not on the turn that it closes.
pub data Window { opens: Turn, closes: Turn } where opens < closes

pub fn Window.status(self, now: Turn) -> Status {
  claim (result is :open) == (@opens <= now < @closes)
  claim (result is :closed) == (now >= @closes)

  if now < @opens { :early } else if now < @closes { :open } else { :closed }
}

// How many turns pass between announcing a delay and its taking effect.
pub const warning_turns = 3

// A delay that has been announced, and the window that the flight will have after it.
pub data Notice { takes_effect: Turn, window: Window }

pub type Flight {
  pub readonly city: City,
  pub readonly window: Window,
  pub readonly notice: Notice? = none,
  pub readonly is_delayed: Bool = false,
}
  // A notice only makes a flight close later, and takes effect while there's still time to.
  claim if @notice is some(notice) { notice.takes_effect < @window.closes < notice.window.closes }
  // It moves the opening as far as the closing, unless the flight opens before it takes effect.
  claim if @notice is some(notice) {
    notice.window.opens - @window.opens
      == if @window.opens < notice.takes_effect { 0 } else { notice.window.closes - @window.closes }
  }

pub fn Flight.new(city: City, window: Window) -> Flight { Flight { city, window } }

// The window to plan for, which allows for a delay that's announced but not yet in effect.
pub fn Flight.expected(self) -> Window { @notice?.window else @window }

// Returns false, and changes nothing, if the flight closes too soon for a full warning or already
// has a notice.
pub fn Flight.announce_delay(edit self, now: Turn, turns: Size) -> Bool {
  require turns > 0
  claim @window == old @window
  claim result == (old @notice is none and now + warning_turns < @window.closes)
  claim if not result { self == old self }
  claim if result {
    @notice is some(notice)
      and notice.takes_effect == now + warning_turns
      and notice.window.closes == @window.closes + turns
  }

  takes_effect = now + warning_turns
  if @notice is not none or takes_effect >= @window.closes { return false }

  // A flight that has begun to load by then stays open, and only its closing moves.
  opens = if @window.opens < takes_effect { @window.opens } else { @window.opens + turns }
  @notice = Notice { takes_effect, window: Window { opens, closes: @window.closes + turns } }
  true
}

// Puts an announced delay into effect, if its time has come.
pub fn Flight.advance_to(edit self, now: Turn) {
  if @notice is some(notice) and notice.takes_effect <= now {
    self = Flight { city: @city, window: notice.window, is_delayed: true }
  }
}
