// What some wording says about availability.
import ./offer { Availability }

// It's unclear if the wording contradicts itself, or may be about another way to buy.
pub type Stock = unstated | known(Availability) | unclear(Possibilities)

// What it may be, in the order of the wording and without repeats.
pub type Possibilities = List<Availability> where it.size >= 2

pub fn Stock.is_stated(self) -> Bool { self is not :unstated }

pub fn Stock.may_be(self, availability: Availability) -> Bool {
  match self {
    :unstated => false
    :known(only) => only == availability
    :unclear(possible) => possible.has(availability)
  }
}

// Returns the first that it may be. An offer that doesn't say is taken to be in stock.
pub fn Stock.presumed(self) -> Availability {
  match self {
    :unstated => :in_stock
    :known(only) => only
    :unclear(possible) => possible[0]
  }
}

// Adds wording that has the same standing.
pub fn Stock.add(edit self, other: Stock) {
  match other {
    :unstated => {}
    :known(only) => @allow(only)
    :unclear(possible) => for each in possible { @allow(each) }
  }
}

fn Stock.allow(edit self, availability: Availability) {
  if @may_be(availability) { return }

  self = match self {
    :unstated => :known(availability)
    :known(first) => :unclear([first, availability])
    :unclear(possible) => :unclear(possible + [availability])
  }
}
