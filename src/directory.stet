// Finds the pages that a feed item may be about, by its codes, its link and its name.
import ./address { slug }
import ./feed { Item }
import ./page { Page }

pub type Directory { pub readonly pages: [Page], by_code: Index, by_slug: Index, by_name: Index }
  claim is_index_of(@by_code, @pages, :code)
  claim is_index_of(@by_slug, @pages, :link)
  claim is_index_of(@by_name, @pages, :name)

type Clue = code | link | name

pub fn Directory.new(pages: [Page]) -> Directory {
  claim identical(result.pages, pages)

  Directory {
    pages,
    by_code: index_of(pages, :code),
    by_slug: index_of(pages, :link),
    by_name: index_of(pages, :name),
  }
}

// A code is the best evidence, then the link, and then the name. A weaker one only breaks a tie.
pub fn Directory.pages_for(self, item: Item) -> List<Int> {
  claim every at: Int { result.has(at) == is_likeliest(item, @pages, at) }
  claim result.all_distinct(at => at)

  by_code = look_up(@by_code, item.offer.codes)
  by_slug = look_up(@by_slug, [slug(item.link)])
  by_name = look_up(@by_name, [name_key(item.name), name_key(item.name_without_count)])
  prove are_pages_by(by_code, item, @pages, :code)
  prove are_pages_by(by_slug, item, @pages, :link)
  prove are_pages_by(by_name, item, @pages, :name)
  linked = narrow(by_code, by_slug)
  best = narrow(linked, by_name)
  prove every at in best { is_likeliest(item, @pages, at) }
  prove every at in 0..@pages.size {
    if is_likeliest(item, @pages, at) { best.has(at) }
  } by {
    prove not best.is_empty()
    spec first = best.keys()[0]
    prove best.has(first) and is_likeliest(item, @pages, first)
    prove evidence(item, @pages[first]) == evidence(item, @pages[at])
    prove by_code.has(first) == by_code.has(at)
    prove by_slug.has(first) == by_slug.has(at)
    prove by_name.has(first) == by_name.has(at)
  }

  prove every at: Int { best.keys().has(at) == best.has(at) }
  best.keys()
}

fn narrow(pages: Set<Int>, weaker: Set<Int>) -> Set<Int> {
  claim every at: Int {
    result.has(at)
      == if pages.is_empty() {
        weaker.has(at)
      } else {
        pages.has(at) and (weaker.has(at) or not pages.has_any(weaker))
      }
  }

  if pages.is_empty() { return weaker }
  if pages.has_any(weaker) { pages.intersection(weaker) } else { pages }
}

pub spec fn is_likeliest(item: Item, pages: [Page], at: Int) -> Bool {
  0 <= at < pages.size
    and evidence(item, pages[at]) > 0
    and every other in pages { evidence(item, other) <= evidence(item, pages[at]) }
}

// A code outweighs a link and a name together, and a link outweighs a name.
spec fn evidence(item: Item, page: Page) -> Int {
  (if leads_to(item, page, :code) { 4 } else { 0 })
    + (if leads_to(item, page, :link) { 2 } else { 0 })
    + (if leads_to(item, page, :name) { 1 } else { 0 })
}

spec fn leads_to(item: Item, page: Page, clue: Clue) -> Bool {
  match clue {
    :code => any code in item.offer.codes { is_known_by(page, :code, code) }
    :link => is_known_by(page, :link, slug(item.link))
    :name => is_known_by(page, :name, name_key(item.name))
      or is_known_by(page, :name, name_key(item.name_without_count))
  }
}

spec fn is_known_by(page: Page, clue: Clue, key: Str) -> Bool {
  key != "" and match clue {
    :code => any offer in page.offers { offer.codes.has(key) }
    :link => page.slugs.has(key)
    :name => name_key(page.name) == key
  }
}

spec fn are_pages_by(found: Set<Int>, item: Item, pages: [Page], clue: Clue) -> Bool {
  every at: Int {
    found.has(at) == (0 <= at < pages.size and leads_to(item, pages[at], clue))
  }
}

fn name_key(words: [Text]) -> Text { words.join(" ") }

// Gives the positions of the pages that are known by each key.
type Index = Map<Text, List<Int>>

spec fn lists(index: Index, key: Text, at: Int) -> Bool {
  index.get(key) is some(positions) and positions.has(at)
}

spec fn is_index_of(index: Index, pages: [Page], clue: Clue) -> Bool {
  every key: Text {
    every at: Int {
      lists(index, key, at) == (0 <= at < pages.size and is_known_by(pages[at], clue, key))
    }
  }
}

fn index_of(pages: [Page], clue: Clue) -> Index {
  claim is_index_of(result, pages, clue)

  var index = Index()
  for at, page in pages { add_to_index(edit index, keys_of(page, clue), at) }

  index
}

fn keys_of(page: Page, clue: Clue) -> List<Text> {
  claim every key: Text {
    (key != "" and result.has(key)) == is_known_by(page, clue, key)
  }

  match clue {
    :code => page.offers.flat_map(offer => offer.codes)
    :link => page.slugs
    :name => [name_key(page.name)]
  }
}

fn add_to_index(edit index: Index, keys: [Text], page: Int) {
  claim every key: Text {
    every at: Int {
      lists(index, key, at)
        == (lists(old index, key, at) or (at == page and key != "" and keys.has(key)))
    }
  }

  for done, added in keys {
    invariant every key: Text {
      every at: Int {
        lists(index, key, at)
          == (lists(old index, key, at) or (at == page and key != "" and keys[..done].has(key)))
      }
    }

    if not added.is_empty() { index.get_or_insert(added, []).push_unique(page) }
  }
}

fn look_up(index: Index, keys: [Text]) -> Set<Int> {
  claim every at: Int { result.has(at) == keys.any(key => lists(index, key, at)) }

  var pages = Set<Int>()
  for done, key in keys {
    invariant every at: Int {
      pages.has(at) == keys[..done].any(each => lists(index, each, at))
    }

    pages.extend(index.get(key) else continue)
  }

  pages
}
