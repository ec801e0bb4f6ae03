# coffee-check

Compares the prices and availability that a coffee roaster's product pages show, that their microdata claims and that the shopping feed gives, for every bag size, grind and subscription. Python's html.parser and xml.etree.ElementTree read the files, in a sandbox. The rest is Stet.

    stet build -o tmp/coffee-check
    tmp/coffee-check example/feed.xml example/pages

Building needs Python 3.11 or later and a C compiler. Keep the folder coffee-check.foreign beside the program.

The first argument is a Google Shopping feed, in RSS or Atom. The others are saved product pages, or folders of them. The example prints:

    Disagreements
    -------------
    Kenya Nyeri (340 g, filter, one-time): price differs, and the feed stands alone
      page       $18.00     example/pages/kenya-nyeri.html:10:40
      microdata  18.00 USD  example/pages/kenya-nyeri.html:16:5
      feed       20.00 USD  example/feed.xml:4:5 (item KEN-340-FI)
    Kenya Nyeri (1 kg, whole bean, one-time): availability differs, and the microdata stands alone
      page       out of stock  example/pages/kenya-nyeri.html:11:21
      microdata  in stock      example/pages/kenya-nyeri.html:21:5
      feed       out of stock  example/feed.xml:10:5 (item KEN-1KG-WB)

    Unmatched feed items
    --------------------
    example/feed.xml:16:5: item PER-340 "Peru Cajamarca - 340g": no page has its code, link or name

    Not in every source
    -------------------
    Kenya Nyeri (12 oz, subscription every month): not found in the microdata or the feed
    Kenya Nyeri (1 kg, subscription every month): not found in the microdata or the feed

    1 page, 3 feed items (2 matched, 1 unmatched), 2 disagreements

A location is a file, a line and a column. A variant that the page shows with its stock and no price, as in "1kg Sold out", is compared too, and its price is "not stated". A price that's unreadable or ambiguous is listed under "Not compared". The exit code is 1 if anything disagrees, is unmatched or wasn't compared, 2 if a file can't be read, and otherwise 0.

Pages need no special markup, but have to be in English. Scripts and style sheets aren't run, and JSON-LD isn't read. NOTES.md has the rules for reading and matching.

## What can be misread

- Only a detail with "roast", "body", "acidity", "brewing" or "best for" in its name is known to give no grind. Under another name, as in "Strength | Medium", or in a price's own line or table row, "Medium" or "Filter" is still taken for the grind. The feed's other grinds are then listed as not found in the page. Even such a detail can give a size or terms, as "Roasting | Weekly" does. And of several values on plain lines, with no list around them, only the first is known to be the detail's.
- Another coffee's card with no link is still taken for this coffee's if the page has no different, plain price for that variant. So is one whose name isn't in a heading or a link, or whose prices are in smaller cards headed by their sizes. And a part of the page's own that begins with a link and a heading such as "Meet the farmer" is left out, with any prices in it.
- Stock with no price is missed in a long sentence, or if only a style such as graying out shows it. A plain paragraph such as "Monthly: sold out" beside a price that states no terms is taken to describe that price.

## What's proved

These hold for offers as they were read. Reading a size, terms or a price from a shop's wording is only tested.

- A subscription price is never compared with a one-time price.
- Two offers that both state a bag size are compared only if it's the same: exactly so in one unit, and never more than 1.1% apart across units, as with 12 oz and 340 g.
- Each feed item gets exactly one outcome. It's either unmatched, or the only feed item in its comparison.
- Among offers that are compared, no difference in an amount or in availability is missed, and offers that say the same thing raise no alarm.
- A source is said to stand alone only if the other two give the same amount or availability, and it differs from both.

## What's only tested

- That offers in related-products panels are left out. Panels are recognized by their markup and wording, so one with no such sign can be missed.
- That a sold-out variant is reported with or without a price, and makes no other look sold out. The tests draw sizes and subscriptions in nine layouts.
- That a price is read the same for every grind and roast, and that another coffee's card is left out or listed.
- That matching finds the right offers, including those with a code and no size.
- That currencies are compared, and that a source which does stand alone is named.
- The Python, the locations and the printed report. test/large_shop.py plants 500 mistakes among 9,000 variants, and expects the report to have exactly those.
