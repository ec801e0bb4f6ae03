// What tells one way of buying a coffee from another: the bag, the grind and the terms.

pub table Unit | milligrams: Int | is_metric: Bool {
  g            | 1000            | true
  kg           | 1_000_000       | true
  oz           | 28_350          | false
  lb           | 453_600         | false
}

pub type Quantity = Decimal(3)

// The 2 of "2 x 250 g", which is neither a 250 g bag nor a 500 g one. It's none for a pack whose
// count can't be read.
pub type Count = Int?

pub data Bag {
  count: Count = 1,
  quantity: Quantity,
  unit: Unit,
  is_doubtful: Bool = false,  // Whether its wording may mean something else, as "1/3 lb" may.
}

pub Bag is Shown {
  fn text(self) -> Text {
    weight = "{@quantity.text().without_trailing_zeros()} {@unit.name}"
    match @count {
      some(1) => weight
      some(count) => "{count} x {weight}"
      none => "? x {weight}"
    }
  }
}

fn Bag.micrograms(self) -> i128 { i128(@quantity.units) * @unit.milligrams }

// A label that's converted is also rounded, as 12 oz is to 340 g, so a metric weight may be 1% off
// an imperial one. That makes this relation not transitive.
pub fn Bag.is_same_size(self, other: Bag) -> Bool {
  lighter = min(@micrograms(), other.micrograms())
  heavier = max(@micrograms(), other.micrograms())
  is_converted = @unit.is_metric != other.unit.is_metric
  @has_count_of(other) and (heavier == lighter or (is_converted and heavier * 100 <= lighter * 101))
}

// An unknown count is never one bag's or a real pack's, but "0 x 250 g" is no more telling.
fn Bag.has_count_of(self, other: Bag) -> Bool {
  @count == other.count or (@count is none | some(0) and other.count is none | some(0))
}

pub table Grind | label: Str {
  whole_bean    | "whole bean"
  ground        | "ground"
  espresso      | "espresso"
  filter        | "filter"
  pour_over     | "pour-over"
  chemex        | "Chemex"
  french_press  | "French press"
  aeropress     | "AeroPress"
  moka_pot      | "moka pot"
  cold_brew     | "cold brew"
  turkish       | "Turkish"
  fine          | "fine"
  medium        | "medium"
  coarse        | "coarse"
}

// Four weeks aren't a month: they make thirteen deliveries a year.
pub type Interval = days(Int) | months(Int)

pub Interval is Shown {
  fn text(self) -> Text {
    match self {
      :days(7) => "every week"
      :days(days) if days % 7 == 0 => "every {days / 7} weeks"
      :days(days) => "every {days.with_noun("day", "days")}"
      :months(1) => "every month"
      :months(months) => "every {months} months"
    }
  }
}

// Terms are unclear if a price could be of either kind.
pub type Terms = one_time | subscription(Interval?) | unclear

// A part is none if the source doesn't name just one.
pub data Variant {
  bag: Bag? = none,
  grind: Grind? = none,
  terms: Terms = :one_time,
  possible_bags: List<Bag> = [],  // The sizes that it names, if there are several.
}

pub Variant is Shown {
  fn text(self) -> Text {
    size = if @bag is some(bag) { "{bag}" } else { "no size" }
    grind = if @grind is some(named) { ", {named.label}" } else { "" }
    terms = match @terms {
      :one_time => "one-time"
      :subscription(some(interval)) => "subscription {interval}"
      :subscription(none) => "subscription"
      :unclear => "unclear terms"
    }

    "{size}{grind}, {terms}"
  }
}

pub fn Variant.interval(self) -> Interval? {
  if @terms is :subscription(interval) { interval } else { none }
}

// Whether both are the same kind of purchase, and nothing that both state tells them apart.
pub fn Variant.is_compatible(self, other: Variant) -> Bool {
  claim result == may_be_same(self, other)

  if @differs_in_size(other) { return false }

  if @grind is some(mine) and other.grind is some(theirs) and not mine.may_be(theirs) {
    return false
  }

  match (@terms, other.terms) {
    (:one_time, :one_time) => true
    (:subscription(mine), :subscription(theirs)) => mine is none or theirs is none or mine == theirs
    else => false
  }
}

pub fn Variant.differs_in_size(self, other: Variant) -> Bool {
  claim result == are_different_sizes(self, other)

  if other.bag is some(bag) { return @rules_out(bag) }

  not other.possible_bags.is_empty() and other.possible_bags.all(bag => @rules_out(bag))
}

fn Variant.rules_out(self, bag: Bag) -> Bool {
  if @bag is some(own) { return not own.is_same_size(bag) }

  not @possible_bags.is_empty() and not @possible_bags.any(own => own.is_same_size(bag))
}

pub spec fn may_be_same(a: Variant, b: Variant) -> Bool {
  are_both_subscriptions = a.terms is :subscription(_) and b.terms is :subscription(_)
  (are_both_subscriptions or (a.terms is :one_time and b.terms is :one_time))
    and not (are_different_sizes(a, b)
      or are_different_grinds(a, b)
      or are_different_intervals(a, b))
}

// Each names a size or several, and none that the other does.
pub spec fn are_different_sizes(a: Variant, b: Variant) -> Bool {
  match (a.bag, b.bag) {
    (some(one), some(other)) => not one.is_same_size(other)
    (some(one), none) => is_none_of(one, b.possible_bags)
    (none, some(other)) => is_none_of(other, a.possible_bags)
    (none, none) => a.possible_bags.size > 0
      and every one in a.possible_bags { is_none_of(one, b.possible_bags) }
  }
}

spec fn is_none_of(bag: Bag, others: [Bag]) -> Bool {
  others.size > 0 and every other in others { not bag.is_same_size(other) }
}

spec fn are_different_grinds(a: Variant, b: Variant) -> Bool {
  a.grind is some(one)
    and b.grind is some(other)
    and one != other
    and (one == :whole_bean or other == :whole_bean or (one != :ground and other != :ground))
}

spec fn are_different_intervals(a: Variant, b: Variant) -> Bool {
  a.terms is :subscription(some(one)) and b.terms is :subscription(some(other)) and one != other
}

// Whether both are for one size, and this is for the other's grind and terms, and maybe for more.
pub fn Variant.covers(self, other: Variant) -> Bool {
  @bag is not none
    and other.bag is not none
    and @is_compatible(other)
    and (@grind is none or @grind == other.grind or (@grind == :ground and other.grind is not none))
    and (@interval() is none or @terms == other.terms)
}

// Plain "ground" covers every grind but whole bean.
fn Grind.may_be(self, other: Grind) -> Bool {
  if self == :whole_bean or other == :whole_bean { return self == other }

  self == other or self == :ground or other == :ground
}

// The tolerance for converted labels can't make two real sizes into one.
pub proof fn same_size_is_strict(a: Bag, b: Bag) {
  claim a.is_same_size(b) == b.is_same_size(a)
  claim if a.unit == b.unit {
    a.is_same_size(b) == (are_counted_alike(a, b) and a.quantity == b.quantity)
  }

  claim if a.is_same_size(b) and a.quantity > 0 {
    are_counted_alike(a, b) and 1000 * legal_weight(a) <= 1011 * legal_weight(b)
  }
}

// Nor does another unit make one size into two.
pub proof fn units_dont_divide_a_size(a: Bag, b: Bag) {
  require are_counted_alike(a, b)

  claim if a.unit.is_metric == b.unit.is_metric {
    a.is_same_size(b) == (legal_weight(a) == legal_weight(b))
  }

  claim if a.unit.is_metric != b.unit.is_metric
      and 1000 * legal_weight(a) <= 1009 * legal_weight(b)
      and 1000 * legal_weight(b) <= 1009 * legal_weight(a) {
    a.is_same_size(b)
  }
}

spec fn are_counted_alike(a: Bag, b: Bag) -> Bool {
  match (a.count, b.count) {
    (some(one), some(other)) => one == other
    (some(stated), none) | (none, some(stated)) => stated == 0
    (none, none) => true
  }
}

// The weight in picograms, from the units' legal definitions and not from Unit's table.
spec fn legal_weight(bag: Bag) -> Int {
  match bag.unit {
    :g => bag.quantity.units * 1_000_000_000
    :kg => bag.quantity.units * 1_000_000_000_000
    :oz => bag.quantity.units * 28_349_523_125
    :lb => bag.quantity.units * 453_592_370_000
  }
}
