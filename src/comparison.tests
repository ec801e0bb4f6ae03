import ./samples { offer_from }

fn compare(page: Str, microdata: Str, feed: Str) -> Comparison {
  var comparison = Comparison(offer_from(:feed, feed))
  expect comparison.add(offer_from(:page, page))
  expect comparison.add(offer_from(:microdata, microdata))
  comparison
}

test "a source stands alone exactly when it's outvoted two to one" {
  (field, values) = each(
    (Field.price, ["$18", "$18.01", "£18"]),
    (Field.availability, ["in stock", "sold out", "preorder"]),
  )
  (page, microdata, feed) = (each(0..3), each(0..3), each(0..3))
  expected: Source? = match (page == microdata, page == feed, microdata == feed) {
    (true, false, false) => :feed
    (false, true, false) => :microdata
    (false, false, true) => :page
    else => none
  }

  comparison = compare(values[page], values[microdata], values[feed])
  expect comparison.lone_source(field) == expected
  expect comparison.disagrees_on(field) == (page != feed or microdata != feed)
}

test "a silent source casts no vote" {
  comparison = compare("$18", "in stock", "$18 sold out")
  expect not comparison.disagrees_on(:price)
  expect comparison.disagrees_on(:availability) and comparison.lone_source(:availability) is none
}

test "a dollar sign doesn't settle which dollar is meant" {
  comparison = compare("$18", "18 USD", "18 CAD")
  expect comparison.disagrees_on(:price) and comparison.lone_source(:price) is none
}

test "a page that shows a right price and a wrong one stands alone" {
  var comparison = compare("$18", "$18", "$18")
  expect comparison.add(offer_from(:page, "$17"))
  expect comparison.lone_source(:price) == :page
}

test "an offer with no size doesn't join two sizes together" {
  var comparison = Comparison(offer_from(:feed, "SKU K"))
  expect comparison.add(offer_from(:page, "SKU K 250g"))
  expect not comparison.add(offer_from(:microdata, each("SKU K 1kg", "SKU K 250g monthly")))
}

test "one of four sources stands alone if two or three others speak, and all against it" {
  (field, values) = each(
    (Field.price, ["", "$18", "$18.01", "£18"]),
    (Field.availability, ["", "in stock", "sold out", "preorder"]),
  )
  said = Source.all.map(_ => each(0..4))
  var comparison = Comparison(offer_from(:feed, values[said[Int(Source.feed)]]))
  for source in [Source.page, :microdata, :json_ld] {
    expect comparison.add(offer_from(source, values[said[Int(source)]]))
  }

  votes = said.filter(value => value != 0)
  odd = Source.all.first_where(source => votes.count(value => value == said[Int(source)]) == 1)
  is_outnumbered = votes.size >= 3 and Set.of(votes).size == 2
  expect (said, comparison.lone_source(field)) == (said, if is_outnumbered { odd } else { none })
}
