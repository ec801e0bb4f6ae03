// Everything that some wording says about an offer. Sources build an offer from several of these,
// such as a row, its heading and the page's title.
import unicode
import ./offer { Ends, Location, Offer, Price, Source, normalize_code }
import ./stock { Stock }
import ./variant { Bag, Count, Grind, Terms, Variant }
import ./vocabulary { Term, is_number, read_range, terms_in, words_of }

// No list but `name` has repeats.
pub data Description {
  bags: List<Bag> = [],
  grinds: List<Grind> = [],
  terms: List<Terms> = [],
  other_terms: List<Terms> = [],  // Those offered in a price's place, as by "$18 or subscribe".
  codes: List<Text> = [],
  prices: List<Price> = [],
  stock: Stock = :unstated,
  name: List<Text> = [],  // The words that mean none of the above.
}

pub fn describe(text: Str) -> Description { read(text, is_title: false) }

// A title begins with the coffee's name, even if that's "Espresso".
pub fn describe_title(text: Str) -> Description { read(text, is_title: true) }

// Returns the name in a title whose weight is given elsewhere, which leaves out a "6-pack".
pub fn name_without_count(title: Str) -> List<Text> {
  read(title, is_title: true, has_weight: true).name
}

// Returns each count such as "6-pack" or "case of 6".
pub fn counts_in(text: Str) -> List<Count> { counts_among(terms_in(split_codes(text).1)) }

fn counts_among(terms: [Term]) -> List<Count> {
  var counts = List<Count>()
  for term in terms {
    if term is :pack(count, _) { counts.push(count) }
  }

  counts
}

pub fn range_in(text: Str) -> Ends? { read_range(split_codes(text).1) }

// Unlike `describe`, this lets a sale price replace those of every way to buy.
pub fn prices_in(text: Str) -> List<Price> { prices_among(terms_in(split_codes(text).1)) }

// Reads a named detail, such as Grind: Espresso. Others, such as Roast: Espresso, say nothing.
pub fn describe_detail(name: Str, value: Str) -> Description {
  match name.lower_ascii()[..] {
    "grind" | "grind type" | "grind size" => describe("{value} grind")
    "size" | "bag size" | "weight" | "net weight" | "purchase" | "purchase type" => describe(value)
    "subscription" | "frequency" | "delivery frequency" => {
      is_denied = value.lower_ascii() is "" | "no" | "false" | "none"
      var detail = describe("every {value}")
      detail.inherit(Description {
        terms: [if is_denied { :one_time } else { :subscription(none) }],
      })

      detail
    }
    else => Description {}
  }
}

fn read(text: Str, is_title: Bool, has_weight: Bool = false) -> Description {
  (codes, wording) = split_codes(text)
  terms = terms_in(wording)
  counts = counts_among(terms)
  alternative = find_alternative(terms) else terms.size
  var found = Description { codes, prices: prices_among(terms[..alternative]) }
  add_new(edit found.prices, prices_among(terms[alternative..]))
  for at, term in terms {
    match term {
      :bag(bag) if bag.count == 1 => found.add_counted(bag, counts)
      :bag(pack) => found.bags.push_unique(pack)  // "6 x 250g" has its own count.
      :pack(_, words) => if not (has_weight or terms.any(other => other is :bag(_))) {
        found.name.extend(words)
      }
      :grind(grind) => found.grinds.push_unique(grind)
      :method(grind, _) if not (is_title and at == 0) and names_grind(terms, at) => {
        found.grinds.push_unique(grind)
      }
      :one_time => found.add_terms(:one_time, is_other: at > alternative)
      :subscription | :subscribe => found.add_terms(:subscription(none), is_other: at > alternative)
      :interval(interval) => found.add_terms(:subscription(interval), is_other: at > alternative)
      // This may be for the price's bag, or just for the other way to buy.
      :availability(:out_of_stock) if at > alternative and follows_terms(terms[alternative..at]) =>
        found.stock.add(:unclear([:in_stock, :out_of_stock]))
      :availability(availability) => found.stock.add(:known(availability))
      :word("available") if is_whole_phrase(terms, at) => found.stock.add(:known(:in_stock))
      :method(_, word) | :word(word) => found.name.push(word)
      :price(_) | :sale_price(_) | :filler(_) | :pause => {}
    }
  }

  found
}

fn Description.add_terms(edit self, terms: Terms, is_other: Bool) {
  if is_other { @other_terms.push_unique(terms) } else { @terms.push_unique(terms) }
}

// Finds where another way to buy begins after a price: at "or subscribe", or at an "or" that comes
// straight after the price.
fn find_alternative(terms: [Term]) -> Int? {
  price = try terms.find_where(term => term is :price(_) | :sale_price(_))
  for at in price + 1..terms.size {
    if terms[at] is not :filler("or") { continue }

    before = terms[..at].last_where(term => term is not :pause)
    after = terms[at + 1..].first_where(term => term is not :pause)
    if before is some(:price(_) | :sale_price(_)) or after is some(:subscribe) { return at }
  }

  none
}

fn follows_terms(before: [Term]) -> Bool {
  before.last_where(term => term is not :pause | :word(_))
    is some(:one_time | :subscription | :subscribe | :interval(_))
}

// A sale price replaces the regular ones.
fn prices_among(terms: [Term]) -> List<Price> {
  var regular = List<Price>(), on_sale = List<Price>()
  for term in terms {
    if term is :price(price) { regular.push_unique(price) }
    if term is :sale_price(price) { on_sale.push_unique(price) }
  }

  if on_sale.is_empty() { regular } else { on_sale }
}

// Returns the code of each "SKU: KEN-250", and the rest of the text.
fn split_codes(text: Str) -> (List<Text>, Text) {
  spaced = text.replace(":", " : ")
  var codes = List<Text>(), rest = "", expects_code = false
  for word in words_of(spaced) {
    if word.equals_no_case_ascii("sku") or word.equals_no_case_ascii("(sku") {
      expects_code = true
    } else if not expects_code {
      rest.add("{word} ")
    } else if not word.trim_chars(around_code).is_empty() {
      code = unicode.words(word)[0]  // Even a no-break space ends it.
      codes.push_unique(normalize_code(code.trim_chars(around_code)))
      rest.add("{word.trim_prefix(code)} ")
      expects_code = false
    }
  }

  (codes.filter(code => code != "N/A"), rest)
}

const around_code = ascii_set(":#,;.)")

// "Espresso" is a grind in "ground for espresso" and "250g / Espresso", but not in "House
// Espresso".
fn names_grind(terms: [Term], at: Int) -> Bool {
  if terms.get(at + 1) is some(:filler("grind") | :grind(:ground)) { return true }

  before = terms[..at].last_where(term => term is not :filler(_))
  after = terms[at + 1..].first_where(term => term is not :filler(_))
  before is not some(:word(_)) and after is not some(:word(_))
}

fn is_whole_phrase(terms: [Term], at: Int) -> Bool {
  terms.get(at - 1) is none | some(:pause | :price(_)) and terms.get(at + 1) is none | some(:pause)
}

// A label, unlike a sentence about the coffee, has nothing but the vocabulary of offers.
pub fn Description.is_label(self) -> Bool { @name.all(word => is_number(word)) }

pub fn Description.names_variant(self) -> Bool {
  not (@bags.is_empty() and @grinds.is_empty() and @terms.is_empty())
}

// Either is enough to make an offer.
pub fn Description.has_price_or_sized_stock(self) -> Bool {
  not @prices.is_empty() or (not @bags.is_empty() and @stock.is_stated())
}

// Whether there's neither one size nor a code to match it by.
pub fn Description.is_anonymous(self) -> Bool { @variant().bag is none and @codes.is_empty() }

pub fn Description.all_terms(self) -> List<Terms> {
  var all = copy @terms
  add_new(edit all, @other_terms)
  all
}

pub fn Description.is_just_terms(self) -> Bool { self == Description { terms: @terms } }

pub fn Description.lists_sizes(self) -> Bool { not @bags.is_empty() and @variant().bag is none }

// Whether `other` has a size, and none that this doesn't have.
pub fn Description.has_sizes_of(self, other: Description) -> Bool {
  not other.bags.is_empty() and other.bags.all(a => @bags.any(b => a.is_same_size(b)))
}

// Adds wording that has the same standing, such as another cell of the same row.
pub fn Description.add(edit self, other: Description) {
  add_new(edit @bags, other.bags)
  add_new(edit @grinds, other.grinds)
  add_new(edit @terms, other.terms)
  add_new(edit @codes, other.codes)
  @stock.add(other.stock)
}

// Applies counts that are stated in another field than the weight.
pub fn Description.count_bags(edit self, counts: [Count]) {
  if counts.is_empty() { return }

  for bag in replace(edit @bags, []) { @add_counted(bag, counts) }
}

// Adds a pack of this weight for each count. Counts that differ, the bag's own among them, leave
// several sizes, and so no one size.
fn Description.add_counted(edit self, bag: Bag, counts: [Count]) {
  if bag.count != 1 or counts.is_empty() { @bags.push_unique(bag) }
  for count in counts { @bags.push_unique(Bag { ..bag, count }) }
}

fn add_new<T: Equal + Copy>(edit items: List<T>, others: [T]) {
  from others

  for other in others { items.push_unique(other) }
}

// Takes whatever this leaves unsaid from wording that's further away. A price is never inherited.
pub fn Description.inherit(edit self, outer: Description) {
  if @bags.is_empty() { @bags = outer.bags }
  if @grinds.is_empty() { @grinds = outer.grinds }
  if @terms.is_empty() { @terms = outer.terms }
  if @codes.is_empty() { @codes = outer.codes }
  if @stock is :unstated { @stock = outer.stock }

  // A "Subscribe" button under the heading "Every 2 weeks" has that interval.
  if @terms is [:subscription(none)] {
    @terms.extend(outer.terms.filter(terms => terms is :subscription(some(_))))
  }
}

// Like `inherit`, but wording that names another size or grind doesn't pass on its stock or code.
// Nor does a subscription pass on its stock to another way of buying.
pub fn Description.inherit_nearby(edit self, nearby: Description) {
  mine = Variant { ..@variant(), terms: :one_time }
  theirs = Variant { ..nearby.variant(), terms: :one_time }
  terms = combine(nearby.terms)
  is_other_size = nearby.lists_sizes() and not (@bags.is_empty() or nearby.has_sizes_of(self))
  is_other_purchase = terms is :subscription(_)
    and not @terms.is_empty()
    and not Variant { terms }.is_compatible(Variant { terms: combine(@terms) })
  if not mine.is_compatible(theirs) {
    @inherit(Description { ..nearby, codes: [], stock: :unstated })
  } else if is_other_size or is_other_purchase {
    @inherit(Description { ..nearby, stock: :unstated })
  } else {
    @inherit(nearby)
  }
}

pub fn Description.variant(self) -> Variant {
  // "12 oz (340 g)" is one size.
  is_one_size = @bags.all(a => not a.is_doubtful and @bags.all(b => a.is_same_size(b)))
  grind: Grind? = match @grinds[..] {
    [only] => only
    [:ground, method] if method != :whole_bean => method
    [method, :ground] if method != :whole_bean => method
    else => none
  }

  terms = combine(@terms)
  if is_one_size { return Variant { bag: @bags.first(), grind, terms } }

  Variant { grind, terms, possible_bags: @bags }
}

fn combine(stated: [Terms]) -> Terms {
  if stated.all(terms => terms is :one_time) { return :one_time }
  if not stated.all(terms => terms is :subscription(_)) { return :unclear }

  sole(stated.filter(terms => terms is :subscription(some(_)))) else :subscription(none)
}

pub fn Description.offer(self, source: Source, location: Location) -> Offer {
  // Wording that speaks of a subscription never makes a one-time offer, nor the other way round.
  claim if result.variant.terms is :one_time { not @terms.any(terms => terms is :subscription(_)) }
  claim if result.variant.terms is :subscription(_) { not @terms.has(:one_time) }

  // No size that the wording names is lost, and none is made up.
  claim if result.variant.bag is some(bag) {
    @bags.has(bag) and @bags.all(named => named.is_same_size(bag))
  } else {
    result.variant.possible_bags == @bags
  }

  Offer {
    source,
    location,
    variant: @variant(),
    codes: @codes,
    price: sole(@prices),
    availability: if @stock is :known(availability) { availability } else { none },
  }
}

fn sole<T: Copy>(items: [T]) -> T? {
  if items is [only] { only } else { none }
}
