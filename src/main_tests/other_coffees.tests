// Whole runs on pages that have a panel or another coffee's card.
import server/scenarios { CommandResult }
import ../main { check }
import ../samples { script }
import ./helpers {
  all_is_well, both_agree, both_offers, microdata_offer, nyeri_page, one_size, selling, two_sizes,
}

// Returns a page that ends with a card for Peru, whose first part is `opening`.
fn before_peru(heading: Str, opening: Str = "") -> Text {
  html = nyeri_page(["<ul>", "<li>250g $18.00</li>", "</ul>"], [microdata_offer("250g", "18.00")])
  card = "<div>{opening}<h3>Peru Cajamarca</h3><p>250g</p><p>$15.00</p></div>"
  "{html}<section>\n<h2>{heading}</h2>\n{card}\n</section>"
}

test "another coffee's card is left out if it begins with a linked picture" with scenarios {
  picture = "<a href=/products/peru><img src=peru.jpg alt=''></a>"
  html = before_peru("Customer favourites", picture)
  expect check(one_size(), html) == CommandResult { stdout: all_is_well }
}

test "another coffee's card with no link is listed and not compared" with scenarios {
  stdout = """
    Not compared
    ------------
    site/kenya.html:11:43: this price may be another product's

    {all_is_well}
    """
  expect check(one_size(), before_peru("Try these next")) == CommandResult { exit_code: 1, stdout }
}

test "another coffee's card is left out when it's on sale" with scenarios {
  card = "<div><a href=/products/peru>Peru</a><p>1kg <del>$45.00</del> $40.00</p></div>"
  stdout = """
    Not in every source
    -------------------
    Kenya Nyeri (1 kg, one-time): not found in the page

    {both_agree}
    """
  html =
    nyeri_page(["<p>250g $18.00</p>", card], [script(selling(both_offers()))], in_product: false)
  expect check(two_sizes(), html) == CommandResult { stdout }
}

test "a panel's offer is left out even if it's in the next heading's block" with scenarios {
  html = nyeri_page(
    ["<p>250g $18.00</p>"],
    [
      microdata_offer("250g", "18.00"),
      microdata_offer("1kg", "55.00"),
      "<h2>You may also like</h2>\n<p>Peru 250g $15.00</p>",
      "<div>\n{microdata_offer("1kg", "40.00")}\n<h2>Sizes</h2>\n<p>1kg $55.00</p>\n</div>",
    ],
  )
  expect check(two_sizes(), html) == CommandResult { stdout: both_agree }
}
