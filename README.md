# coffee-check

Compares the prices and availability that a coffee roaster's product pages show, that their microdata and JSON-LD claim and that the shopping feed gives, for every bag size, grind and subscription. Python's html.parser and xml.etree.ElementTree read the files, in a sandbox. The rest is Stet.

    stet build -o tmp/coffee-check
    tmp/coffee-check example/feed.xml example/pages

Building needs Python 3.11 or later and a C compiler. Keep the folder coffee-check.foreign beside the program.

The first argument is a Google Shopping feed, in RSS or Atom. The others are saved product pages, or folders of them. The example prints:

    Disagreements
    -------------
    Kenya Nyeri (340 g, filter, one-time): price differs, and the feed stands alone
      page       $18.00     example/pages/kenya-nyeri.html:10:40
      microdata  18.00 USD  example/pages/kenya-nyeri.html:16:5
      JSON-LD    18.00 USD  example/pages/kenya-nyeri.html:33:3
      feed       20.00 USD  example/feed.xml:4:5 (item KEN-340-FI)
    Kenya Nyeri (1 kg, whole bean, one-time): price differs, and the JSON-LD stands alone
      page       $48.00     example/pages/kenya-nyeri.html:11:21
      microdata  48.00 USD  example/pages/kenya-nyeri.html:21:5
      JSON-LD    45.00 USD  example/pages/kenya-nyeri.html:34:3
      feed       48.00 USD  example/feed.xml:10:5 (item KEN-1KG-WB)
    Kenya Nyeri (1 kg, whole bean, one-time): availability differs, and the microdata stands alone
      page       out of stock  example/pages/kenya-nyeri.html:11:21
      microdata  in stock      example/pages/kenya-nyeri.html:21:5
      JSON-LD    not stated    example/pages/kenya-nyeri.html:34:3
      feed       out of stock  example/feed.xml:10:5 (item KEN-1KG-WB)

    Unmatched feed items
    --------------------
    example/feed.xml:16:5: item PER-340 "Peru Cajamarca - 340g": no page has its code, link or name

    Not in every source
    -------------------
    Kenya Nyeri (12 oz, subscription every month): not found in the microdata, the JSON-LD or the feed
    Kenya Nyeri (1 kg, subscription every month): not found in the microdata, the JSON-LD or the feed

    1 page, 3 feed items (2 matched, 1 unmatched), 3 disagreements

A location is a file, a line and a column. A variant that the page shows with its stock and no price, as in "1kg Sold out", is compared too, and its price is "not stated". A price that's unreadable or ambiguous, JSON-LD that's broken or may be another coffee's, or a "Sold out" that's for no one variant, is listed under "Not compared". The exit code is 1 if anything disagrees, is unmatched or wasn't compared, 2 if a file can't be read or the feed has no items, and otherwise 0.

Many pages price only their chosen size, so a variant under "Not in every source" doesn't fail the run, and neither does a price that was missed. With `--strict`, a feed item that isn't found in its page, or in an expected source, also makes the exit code 1. A variant that the feed leaves out still doesn't, and the report is the same either way. JSON-LD is expected of a page that has an offer in it, and microdata unless only the page's JSON-LD has one.

Pages need no special markup, but have to be saved HTML, in English. Scripts and style sheets aren't run, so JSON-LD that a script adds isn't seen. NOTES.md has the rules for reading and matching.

## Price ranges

A visible line such as "$18.00 – $55.00" is a range if those are its only two prices, the lower first, in one currency, with just a hyphen or a dash between them. Its low end is compared with the cheapest of the feed items that are matched with its page, and its high end with the dearest, in stock or not. Of equal prices, the first in the feed is named. Each end that differs is a disagreement, after all the others:

    Kenya Nyeri (price range): the high end differs from the feed
      page  $50.00     kenya.html:2:4
      feed  55.00 USD  feed.xml:3:1 (item K1)

A range is one-time unless the page says otherwise, and is compared only with items of its own terms. One such as "250g $18 – $20" is compared only with that size. It's listed under "Not compared" if no such item has a readable price, or their currencies differ. So is one that doesn't agree and may be a subscription's or another coffee's.

A range is no variant's offer. It matches no feed item and doesn't count as finding one in the page, even with `--strict`, though a page that has one isn't said to have no visible price. Ranges in microdata and JSON-LD aren't compared.

## What can be misread

- Only a detail with "roast", "body", "acidity", "strength", "intensity", "sweetness", "brewing" or "best for" in its name is known to give no grind. Under another name, as in "Finish | Medium", or in a price's own line or table row, "Medium" or "Filter" is still taken for the grind. The feed's other grinds are then listed as not found in the page. A weight or an interval near a price is taken for its size or terms, unless it's plainly a recipe's or a roasting schedule's. And of several values on plain lines, with no list around them, only the first is known to be the detail's.
- Another coffee's card with no link is still taken for this coffee's if the page has no different, plain price for that variant. So is one whose name isn't in a heading or a link, or whose prices are in smaller cards headed by their sizes. And a part of the page's own that begins with a link and a heading such as "Meet the farmer" is left out, with any prices in it.
- A panel with no known class or heading is read as the coffee's. So is the part of one that comes before its heading, after both an introduction and another heading of the same rank, or outside a block that has its heading and something like a price, as in "All under $20". And a heading such as "Pairs well with" that has no offer under it, and no section element of its own, takes along what follows, microdata too, up to the next heading of its rank. An Offer that's wrapped around that next heading is the coffee's, as is one in the block that has the page's h1.
- A plain space separates a price's thousands only if the currency follows. So "$1 250" is read as $1, and "Lot 5 350 kr" as 5,350 kr. Where an element begins or ends inside the digits, that counts as a plain space. A weight's thousands can't be set apart by a space or an apostrophe, so "1 250 g" is read as 250 g.
- "Roasted monthly" is never a subscription by itself. "None in stock" is sold out unless it comes straight after "Grind:" in the same line, and so "Flavoring: None In stock" is too.
- "250/500g", and a fraction other than a half or quarters, give no one size, and so are compared only by a code. The same goes for most other numbers before a slash, as in "Harvest 2026 / 250g" or "Lot 5 / 12 oz".
- "$72 / 1 kg" or "$33 / 1 lb" is a unit price only after another size's price in the same line, list item or cell, and there it always is, even if it's meant as a larger bag's price. Any stock or terms in its line then describe the earlier price. In a paragraph or cell of its own, after a price with no visible size, or as "per 1 kg", it's read as that bag's price.
- An element with the class "hidden" is skipped unless it also has block, flex, grid, inline or inline-block after sm:, md:, lg: or xl:. So "hidden md:table-cell" is skipped, and "md:hidden" is read. The text in a dialog without "open" is skipped, though its microdata is read. In microdata, eligibleQuantity and a price outside any Offer aren't read. A page's only Product is taken for its coffee's, whatever its name, if it has no visible text.
- A "Sold out" badge that a style sheet hides is passed over only if "badge" is in its class, and a button says "Add to cart", not "Add to basket". It still makes an offer sold out if it's placed where a real one would. And a real badge that's for no one variant is missed while such a button works.
- An "or" keeps its terms from a price only if it comes straight after that price, or is "or subscribe". So "$18 each, or monthly" is a subscription, and "$16 or weekly" is one-time. A size or a grind after the "or" is still the price's. So are terms before the price or in its card, such as a menu of intervals. A line with a second price after the "or" is listed, and neither price is compared.
- A form with an email field and no digit is skipped unless it shows that something is out of stock, so its "In stock", "Pre-order" or "Notify me when back in stock" isn't read. Its "Sold out" is read as it would be anywhere else. Outside a price's card, that's missed in a sentence such as "Sold out. Enter your email to be notified.", or under a heading such as "Get notified". A subscription's "Sold out" under a bare "Subscribe" in such a form is taken for the bag's.
- "Back in stock" is out of stock before any date, even a past one, and before what looks like one, such as "4/5 stars". It's in stock before other wording, such as "after Easter", "the week of 15 Feb" or "! 15 Feb", and so is "In stock 15 Feb". The date, or the "No" or "0" after "In stock:", has to be in the same line, and not in the next cell. "In stock: no waiting" is out of stock.
- An amount is known to be struck out or unseen only by its tag, attributes, inline style or a known class. One in the block with a panel's heading still counts as a price there, and so ends the panel. Another coffee's linked card is still taken for this coffee's if it shows two prices and its link isn't in a heading, or if it shows just "Sold out".
- A feed item's weight is taken for one bag's, so a six-pack that gives its total, 1.5 kg, is 6 x 1.5 kg. "x6" and "6 bags" aren't counts without a weight beside them. A pack with no weight at all is matched by its code, whatever size that has. On a page, a count has to be in its weight's line, and in microdata and JSON-LD in its weight's item.
- Stock with no price is missed in a long sentence, or if only a style such as graying out shows it. A plain paragraph such as "Monthly: sold out" beside a price that states no terms is taken to describe that price.

In a range:
- "$18 – 55" and "18 – 55 €" are one price, and "$18 to $55" is two. A range in a sentence with other words, such as "Freshly roasted, $18 – $55", is missed unless a price there would be read. One in a block that begins with a link to another page, such as "All coffees", is taken for another coffee's, as a price is.
- A range for the whole coffee may take a size from a label before it, or from its card. If it's stale, it's then set against that size's items. It's set against them even if it's right, should the page's other prices all be for other sizes.
- In a plain run of lines such as "$18 – $55", "250g", "$18", "1kg", which ends with a size that has no price or stock, each size is taken for that of the range or price before it.
- "Pre-order" beside a range with no size isn't compared.

In JSON-LD:
- "@context" and "@value" aren't interpreted, so "schema:Product" is missed. So is a product that's only somewhere else, such as in a Review, and an Offer that names its product but isn't among that product's offers. Objects that share an id aren't merged. Entities such as `&amp;` stay as they're written.
- A script can't be read if it's empty, has a comment or a trailing comma, or is nested more than 10,000 deep.
- Once any product is the coffee's, even one with no offers, the others are passed over without a word, such as "Kenya Nyeri | Hilltop" with no url. "Kenya Nyeri Espresso" is taken for a grind of Kenya Nyeri. The coffee's own product is left out if an ItemList refers to it.
- A script is in a panel, and isn't read, if it follows a bare heading such as "You may also like" in the same element, with no heading of that rank between.
- An offer that states no terms is one-time, even if its code or its url is a subscription's. Only an offer's own url counts as a code, and not its product's or a bare "?variant=41". An offer with no size, whose code or url no other source has, is only listed under "Not in every source".
- A page's only offer in JSON-LD, if it has no size, takes that of the only visible price, even if its code is another size's. A part number that several variants share passes for one variant's code if nothing shows that it's shared.

Known bugs, whose inputs are in REVIEWS.md. These compare one kind of purchase, size or coffee with another:
- "Not eligible for subscription", or a detail "Subscription: Not available", makes a price a subscription's. "Once a fortnight" and "once a quarter" are one-time.
- A word in a coffee's name, as in "Monthly Special" or "Higher Ground", is taken for its terms or its grind.
- "250g (2 bags)" and "Two 250g bags" are one bag, and "250–1000g" is 1 kg.
- A range of shipping costs under a heading, or in a table, is taken for the coffee's.

These can let a mistake pass with the exit code 0:
- A price is dropped if another in its line says "now" or "sale", unless an "or" sets them apart as above.
- "Sold out" is missed as the value of an input button.
- A currency code before the sign, as in "CAD $18", is ignored, and "USD $18 – USD $50" is no range. An offer's second, conflicting currency in microdata or JSON-LD is ignored too.
- A link to the page's own reviews or variant, by its whole address, hides a price or a range that's in it or after it.
- A line break in the h1 joins two words, so the coffee's own microdata or JSON-LD may be left out.

And a right page fails if its microdata is repeated exactly, with codes and no sizes, since that leaves its items unmatched.

## What's proved

These rules are proved for runs that finish, and for offers and ranges as they were read. Finding them, and deciding each one's size, grind, terms, price and stock, is only tested. So a price that's missed is in none of these rules, and a one-time price that's misread as a subscription's is compared as one. REVIEWS.md has cases of both.

**What's compared**
- A subscription price is never compared with a one-time price, nor one grind or interval with another. An offer that names no grind or interval may be compared with any, and "ground" with any grind but whole bean.
- Two offers that both state a bag size are compared only if it's the same. In one system of units, that's exact. Across them, as with 12 oz and 340 g, sizes within 0.9% are the same, and those over 1.1% apart aren't. An offer that names several sizes is never compared with a size that isn't among them.
- In a drop-down menu with nothing selected, the first option that isn't disabled counts as chosen.

**Panels of related products**
- No offer or range comes from inside an element that's marked as a panel.
- Nor does any that lies wholly between an h2 to h6 that announces a panel and the next heading of that rank or above. This is proved only up to the end of the element directly around the panel's heading, or up to a part that has an h1.
- Which marks and words make a panel is only tested, and so is leaving out other coffees' cards.

**Matching**
- Each feed item is either unmatched or matched once, with offers from one page and with no other item. No other page is likelier by code, then link, then name.
- An item is matched with each source that has a fitting offer, unless pages tie for it, its code is only another size's there, or it has rivals. An offer fits by its size, unless it has another grind and another item's code. If either has no size, it fits by a shared code that's used for just one size.
- Rivals are two offers that could each be the item's variant, but aren't known to be the same one. A price for any grind and one for the item's grind are rivals. So are two copies of a visible or microdata offer that has a code and no size.
- Each offer that a page states is compared, or else its variant is listed under "Not in every source". That leaves out offers that are only implied, as by a sold-out grind with no size.
- A variant that the feed leaves out is still compared among the page's sources that give its size, grind and terms, unless there are rivals.
- An offer in JSON-LD is compared with each other source that has its variant, unless it repeats the price and stock of one that is. Failing that, one of the two offers is listed under "Not compared", or the feed item is unmatched.
- For that rule, a source has the variant if it gives the same size, grind and terms, and one of the two offers has no code. It also does if they share a code that's for just one variant, and their wording doesn't conflict. Telling which codes are for several variants is only tested.

**Comparing**
- Offers that are compared disagree exactly when they state different amounts, currencies or availability. Two different currency codes never agree, and a sign such as "$" agrees only with the codes that are listed for it. A price with no currency agrees with any currency.
- A source is named exactly when it stands alone: at least two others state that price or availability, all that do agree, and one of its offers differs from all of theirs.

**Ranges**
- Every range that's found is compared with feed items that are matched with its page, or is listed under "Not compared". It's compared if it has items with readable prices in one currency, unless its terms or its coffee are in doubt.
- A one-time range is never compared with a subscription's price, nor the other way round. One whose terms are in doubt may be compared with both.
- A range that's surely for one size, as "250g $18 – $20" is, is never compared with another size. Deciding that it's sure is only tested, and a heading such as "1kg" isn't enough by itself.
- A range passes if it agrees with the cheapest and the dearest item of its own size, grind and terms, and an end is said to differ only from those. That the first in the feed is named, of equal prices, is only tested.
- Any other range passes only by agreeing with the cheapest and dearest under another reading, such as all the sizes. Which readings count is only tested.

**Reporting**
- Every price that's found, other than a range, becomes an offer with that price and stock, or is listed under "Not compared". The exception is one with no size or code that repeats another's price and stock. There "In stock" counts as repeating an offer that states none.
- A feed item whose price or availability can't be read is listed under "Not compared". No report is made of a feed with no items.
- The report has an entry for every disagreement, including each end of a range, every unmatched item, everything for "Not compared", and every variant that an expected source leaves out. What an entry says is only tested.
- Unless the run stops with 2, the exit code is 1 if there's a disagreement, an unmatched item or anything under "Not compared", and otherwise 0.
- With `--strict`, it's also 1 unless every feed item was compared with an offer from its page and one from each expected source. The page's offer may give just its stock, and no price. A source in which no offer was found may not be expected, so `--strict` doesn't show that all of a page's JSON-LD or microdata was read.

## What's only tested

- Finding the prices on a page, and reading their sizes, grinds, terms and stock. The tests give a lone price every menu of three options that are selected, disabled or sold out, and put priced radio buttons in six layouts.
- That panels are recognized, that other coffees' cards and Products are left out or listed, and that the coffee's own parts are kept. The tests put eight kinds of contents in thirteen kinds of panel, and expect the same offers as without it. They do the same for six kinds of offer in the block that has the next heading.
- Parsing JSON-LD, following its references, and which products are the coffee's, including that a related or listed one never is. That a broken script is listed. The tests draw offers from 22 properties, and expect the same reading in JSON-LD as in microdata.
- That a variant which JSON-LD gives twice is compared in both places, and that offers with only codes aren't set against another variant's.
- That a sold-out variant is reported with or without a price, and makes no other look sold out. The tests draw sizes and subscriptions in nine layouts. That a "Sold out" for no one variant fails the run, unless it's a badge on a page with a working "Add to cart".
- Which text is hidden, which amounts are unit prices, how thousands are separated, and that "1/3 lb" and "250/500g" give no one size.
- Finding ranges, what each is for, and that one makes no offer and hides no "Sold out". The tests put a range for the whole coffee before thirteen layouts, and ranges for each size and terms in nine. The order of their disagreements.
- That another way to buy, offered after a price or a range, changes nothing about it, for six wordings in eight layouts.
- That an email field changes nothing about a form's "Sold out", and which dates and answers make "in stock" out of stock.
- That a struck-out or unseen amount doesn't change whose card it is, wherever it is in eight cards.
- How many bags a feed item is, for every mix of seven titles, five sets of fields and five multipacks.
- That a price is read the same for every grind and roast.
- Which offer an item gets when several cover it, against a plain model, and that prices which it, or another of a page's sources, can't choose between are listed.
- Reading a code, a link or a name, by which an item finds its page.
- The Python, finding the files, and each entry's wording and locations. test/large_shop.py plants 500 mistakes among 9,000 variants, and more in 400 ranges, and expects the report to have exactly those.
