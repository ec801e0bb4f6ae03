# coffee-check

A coffee roaster states each price in up to four places: on the product page, in the page's hidden microdata, in its JSON-LD, and in the feed for shopping sites. coffee-check tells the shop manager where those disagree on price or availability, for every bag size, grind and subscription. It gives each location, and names the source that stands alone.

## Running it

Build the program, and run it on the example shop:

    stet build -o tmp/coffee-check
    tmp/coffee-check example/feed.xml example/pages

That prints this report, and exits with 1:

    Disagreements
    -------------
    Kenya Nyeri (340 g, filter, one-time): price differs, and the feed stands alone
      page       $18.00     example/pages/kenya-nyeri.html:10:40
      microdata  18.00 USD  example/pages/kenya-nyeri.html:16:5
      JSON-LD    18.00 USD  example/pages/kenya-nyeri.html:33:3
      feed       20.00 USD  example/feed.xml:4:5 (item KEN-340-FI)
    Kenya Nyeri (1 kg, whole bean, one-time): price differs, and the JSON-LD stands alone
      page       $48.00     example/pages/kenya-nyeri.html:11:21
      microdata  48.00 USD  example/pages/kenya-nyeri.html:21:5
      JSON-LD    45.00 USD  example/pages/kenya-nyeri.html:34:3
      feed       48.00 USD  example/feed.xml:10:5 (item KEN-1KG-WB)
    Kenya Nyeri (1 kg, whole bean, one-time): availability differs, and the microdata stands alone
      page       out of stock  example/pages/kenya-nyeri.html:11:21
      microdata  in stock      example/pages/kenya-nyeri.html:21:5
      JSON-LD    not stated    example/pages/kenya-nyeri.html:34:3
      feed       out of stock  example/feed.xml:10:5 (item KEN-1KG-WB)

    Unmatched feed items
    --------------------
    example/feed.xml:16:5: item PER-340 "Peru Cajamarca - 340g": no page has its code, link or name

    Not in every source
    -------------------
    Kenya Nyeri (12 oz, subscription every month): not found in the microdata, the JSON-LD or the feed
    Kenya Nyeri (1 kg, subscription every month): not found in the microdata, the JSON-LD or the feed

    1 page, 3 feed items (2 matched, 1 unmatched), 3 disagreements

The first argument is a Google Shopping feed, in RSS or Atom. The others are product pages, or folders, which stand for every .html and .htm file below them. A page has to be saved HTML, in English, and sell one coffee, which its h1 names. It needs no special markup.

Building needs Python 3.11 or later and a C compiler. Keep the folder coffee-check.foreign beside the program.

## Reading the report

- **Disagreements** are variants whose sources differ. Prices have to agree to the cent, and are never converted. A variant that the page shows with no price, as in "1kg Sold out", is compared too, and its price is "not stated". A location is a file, a line and a column.
- **Unmatched feed items** fit no one variant. An item finds its page by a code, or else by its link, or else by the coffee's name. It finds its variant by a code, or by its size, grind and terms.
- **Not compared** lists what needs a person's eye. That may be a price that's unreadable or ambiguous, JSON-LD that's broken or may be another coffee's, or a "Sold out" that's for no one variant.
- **Not in every source** lists the variants that the page, the feed or an expected source leaves out. JSON-LD is expected of a page that has an offer in it that can be compared, and microdata unless only the page's JSON-LD has one.

The exit code is 1 if anything disagrees, is unmatched or wasn't compared. It's 2 if a file can't be read, a folder has no pages or the feed has no items, and otherwise 0.

Many pages price only their chosen size, so a variant under "Not in every source" doesn't fail the run, and neither does a price that was missed. With `--strict`, a feed item that isn't found in its page, or in an expected source, also makes the exit code 1. A variant that the feed leaves out still doesn't, and the report is the same either way.

### Price ranges

A visible line such as "$18.00 – $55.00" is a range if those are its only two prices, the lower first, in one currency, with just a hyphen or a dash between them. Its low end is compared with the cheapest of the feed items that are matched with its page, and its high end with the dearest, in stock or not. Of equal prices, the first in the feed is named. Each end that differs is a disagreement, after all the others:

    Kenya Nyeri (price range): the high end differs from the feed
      page  $50.00     kenya.html:2:4
      feed  55.00 USD  feed.xml:3:1 (item K1)

A range is one-time unless the page says otherwise, and is compared only with items of its own terms. One such as "250g $18 – $20" is compared only with that size. It's listed under "Not compared" if no such item has a readable price, or their currencies differ. So is one that doesn't agree and may be a subscription's or another coffee's.

A range is no variant's offer. It matches no feed item and doesn't count as finding one in the page, even with `--strict`, though a page that has one isn't said to have no visible price. Ranges in microdata and JSON-LD aren't compared.

## What's proved

These rules are proved for runs that finish, and for offers and ranges as they were read. Finding them, and deciding each one's size, grind, terms, price and stock, is only tested. So a price that's missed is in none of these rules, and a one-time price that's misread as a subscription's is compared as one. The limits below have cases of both.

**What's compared**
- A subscription price is never compared with a one-time price, nor one grind or interval with another. An offer that names no grind or interval may be compared with any, and "ground" with any grind but whole bean.
- Two offers that both state a bag size are compared only if it's the same. In one system of units, that's exact. Across them, as with 12 oz and 340 g, sizes within 0.9% are the same, and those over 1.1% apart aren't. An offer that names several sizes is never compared with a size that isn't among them.
- In a drop-down menu with nothing selected, the first option that isn't disabled counts as chosen.

**Panels of related products**
- No offer or range comes from inside an element that's marked as a panel.
- Nor does any that lies wholly between an h2 to h6 that announces a panel and the next heading of that rank or above. This is proved only up to the end of the element directly around the panel's heading, or up to a part that has an h1.
- Which marks and words make a panel is only tested, and so is leaving out other coffees' cards.

**Matching**
- Each feed item is either unmatched or matched once, with offers from one page and with no other item. No other page is likelier by code, then link, then name.
- An item is matched with each source that has a fitting offer, unless pages tie for it, its code is only another size's there, or it has rivals. An offer fits by its size, unless it has another grind and another item's code. If either has no size, it fits by a shared code that's used for just one size.
- Rivals are two offers that could each be the item's variant, but aren't known to be the same one. A price for any grind and one for the item's grind are rivals. So are two copies of a visible or microdata offer that has a code and no size.
- Each offer that a page states is compared, or else its variant is listed under "Not in every source". That leaves out offers that are only implied, as by a sold-out grind with no size.
- A variant that the feed leaves out is still compared among the page's sources that give its size, grind and terms, unless there are rivals.
- An offer in JSON-LD is compared with each other source that has its variant, unless it repeats the price and stock of one that is. Failing that, one of the two offers is listed under "Not compared", or the feed item is unmatched.
- For that rule, a source has the variant if it gives the same size, grind and terms, and one of the two offers has no code. It also does if they share a code that's for just one variant, and their wording doesn't conflict. Telling which codes are for several variants is only tested.

**Comparing**
- Offers that are compared disagree exactly when they state different amounts, currencies or availability. Two different currency codes never agree, and a sign such as "$" agrees only with the codes that are listed for it. A price with no currency agrees with any currency.
- A source is named exactly when it stands alone: at least two others state that price or availability, all that do agree, and one of its offers differs from all of theirs.

**Ranges**
- Every range that's found is compared with feed items that are matched with its page, or is listed under "Not compared". It's compared if it has items with readable prices in one currency, unless its terms or its coffee are in doubt.
- A one-time range is never compared with a subscription's price, nor the other way round. One whose terms are in doubt may be compared with both.
- A range that's surely for one size, as "250g $18 – $20" is, is never compared with another size. Deciding that it's sure is only tested, and a heading such as "1kg" isn't enough by itself.
- A range passes if it agrees with the cheapest and the dearest item of its own size, grind and terms, and an end is said to differ only from those. That the first in the feed is named, of equal prices, is only tested.
- Any other range passes only by agreeing with the cheapest and dearest under another reading, such as all the sizes. Which readings count is only tested.

**Reporting**
- Every price that's found, other than a range, becomes an offer with that price and stock, or is listed under "Not compared". The exception is one with no size or code that repeats another's price and stock. There "In stock" counts as repeating an offer that states none.
- A feed item whose price or availability can't be read is listed under "Not compared". No report is made of a feed with no items.
- The report has an entry for every disagreement, including each end of a range, every unmatched item, everything for "Not compared", and every variant that an expected source leaves out. What an entry says is only tested.
- Unless the run stops with 2, the exit code is 1 if there's a disagreement, an unmatched item or anything under "Not compared", and otherwise 0.
- With `--strict`, it's also 1 unless every feed item was compared with an offer from its page and one from each expected source. The page's offer may give just its stock, and no price. A source in which no offer was found may not be expected, so `--strict` doesn't show that all of a page's JSON-LD or microdata was read.

## What's only tested

- The tests check that a page's prices are found, with their sizes, grinds, terms and stock, and read the same for every grind and roast. They give a lone price every menu of three options that are selected, disabled or sold out, and put priced radio buttons in six layouts.
- They check which text is hidden, which amounts are unit prices, how thousands are separated, and that "1/3 lb" and "250/500g" give no one size.
- They check that a sold-out variant is reported with or without a price, and makes no other look sold out, in nine layouts. They also cover badges, email forms and dates after "Back in stock".
- They check that another way to buy, offered after a price or a range, changes nothing about it, for six wordings in eight layouts.
- They put eight kinds of contents in thirteen kinds of panel, and expect the same offers as without it. They check that other coffees' cards and Products are left out or listed, whatever is struck out or unseen in them, and that the coffee's own parts are kept.
- They check how JSON-LD is parsed, where its references lead and which products are the coffee's. They draw offers from 22 properties, and expect the same reading in JSON-LD as in microdata.
- They check that ranges are found, what each is for, that one makes no offer and hides no "Sold out", and the order of their disagreements.
- They check how a feed item's price, codes, link and name are read, and how many bags it is.
- They check which offer an item gets when several cover it, against a plain model, and that prices which can't be chosen between are listed. They also check that a variant which JSON-LD gives twice is compared in both places.
- They check the Python, finding the files, and each entry's wording and locations. test/large_shop.py plants 500 mistakes among 9,000 variants, and more in 400 ranges, and expects the report to have exactly those.

## Limits

The program reads pages by their wording and markup, and runs no scripts or style sheets. These are its known bugs and gaps, under what you're likeliest to notice.

### A mistake can pass unreported, even with `--strict`

**A sold-out bag passes as in stock.**
- Some wording isn't known, such as "0 left", "No stock", "Coming soon", "Back-ordered", "Notify me when available" or "No" in an "In stock" column. "Back in stock after Easter" and "In stock 15 Feb" are read as in stock.
- "Sold out" is missed in a long sentence, or as the value of an input button. Outside a price's card, it's also missed in a short sentence, or under a heading such as "Get notified". An email form's "Pre-order" isn't read.
- An option that's only disabled or grayed out isn't sold out. A real "Sold out" badge for no one variant is missed while "Add to cart" works.

**A wrong price or currency passes.**
- A price is dropped if another in its line says "now" or "sale", as in "whole bean $19, ground now $18".
- A currency code before the sign, as in "CAD $18", is ignored. So is an offer's second, conflicting currency in microdata or JSON-LD.
- A code outranks a link and a name, so an item is compared with the wrong coffee if only that one's page has its code, even a part number "N/A".
- Another coffee's price, in a card or a panel that isn't recognized, can count as finding this coffee's item in the page.

**A stale range passes.**
- "USD $18 – USD $50", "$18 – 55" and "18 – 55 €" aren't read as ranges, and "$18 to $55" is two prices.
- A range can be missed beside other words, such as "Freshly roasted", "excl. VAT", "+ shipping" or "12 reviews".
- A range is left out if its block begins with a link such as "All coffees", or one that gives the whole address of the page's own reviews.

**Wrong microdata or JSON-LD isn't read.**
- Once one product is the coffee's, another named "Kenya Nyeri | Hilltop", with no url, is passed over. A line break in the h1 joins two words, which can leave out the coffee's own product. So can an ItemList that refers to it.
- A script isn't read if it follows a bare heading such as "You may also like", or if another script adds it.
- JSON-LD's "@context", "@value" and entities aren't interpreted, so "schema:Product" is missed. So is a product that's only in a Review, and an Offer that isn't among its product's offers. Objects that share an id aren't merged.
- Microdata's eligibleQuantity isn't read, and nor is a price outside any Offer, or a Product whose itemtype ends in a slash.

### A variant is only under "Not in every source"

Its price wasn't compared, and that fails only a `--strict` run. If the feed does have the variant that the price was mistaken for, you get a false disagreement instead.

**A one-time price is taken for a subscription's.**
- "Or subscribe and save 10%" on a line of its own makes the next price a subscription's. "Subscribe and save 10%" above the prices does that to them all, and "Monthly: sold out" or a menu of intervals can do it to a price nearby.
- So can "$18 each, or monthly", "Not eligible for subscription", a detail "Subscription: Not available", "Roasted twice weekly" or a name such as "Monthly Special".

**A price gets the wrong grind.**
- "Medium" or "Filter" is taken for the grind under an unknown detail, as in "Finish | Medium", or in the price's own line or row. So is a word in a name such as "Higher Ground", "Kenya - Coffee Beans" or, in JSON-LD, "Kenya Nyeri Espresso".
- "1kg, Filter Back in stock" loses its grind, unless punctuation follows "Filter". "Paper Filter", "Espresso Machine" and "Extra Fine" aren't known as grinds.

**A price is missed.**
- Text is skipped in a closed dialog, and under the classes "hidden md:table-cell" or "d-none d-md-block".
- What follows a heading such as "Pairs well with" or "Get more from your beans" is taken for a panel, microdata too. So is a part that begins with a link and a heading such as "Meet the farmer", or with a link that gives the whole address of the page's own variant.
- An offer in JSON-LD with no size isn't compared if no other source has its code or its own url. A bare "?variant=41" doesn't count as one.

### A right page fails the run

**Another coffee's price or stock is reported as this one's.**
- A panel with no known class or heading is read as the coffee's. So is the part of one that comes before its heading, after both an introduction and another heading of the same rank, or outside a block that has its heading and an amount, even a hidden one.
- A card with no link is read as the coffee's if the page has no different, plain price for that variant. So is one whose name isn't in a heading or a link, or whose prices are in smaller cards headed by their sizes.
- A linked card can be too, if it shows just "Sold out", or two prices and no heading.

**One size is compared with another, or an item has no one size.**
- "250g (2 bags)" and "Two 250g bags" are one bag, "250–1000g" is 1 kg, and "1 250 g" is 250 g. On a page, a count has to be in its weight's line. "x6" and "6 bags" count only beside a weight.
- A feed item's weight is one bag's, so a six-pack that gives its total is 6 x 1.5 kg. A pack with no weight is matched by its code, whatever size that has.
- "250g (9 oz)", "5 lb (2.3 kg)", "1 lb 8 oz", "1/3 lb" and "Harvest 2026 / 250g" give no one size, so only a code can match them.
- An offer with only a code takes its Product's weight, and a lone one in JSON-LD takes the size of the page's only price, even if its code is another size's. A part number that several variants share can pass for one's code.

**A subscription is compared with a one-time price.**
- "Once a fortnight", "once a quarter", "Roasted monthly" and "$16 or weekly" are one-time. So is an offer in JSON-LD that states no terms, even if its code is a subscription's.

**Some other amount is taken for the price.**
- That can be a shipping table's "Up to 1kg | $5", a review's "I paid $48 for 1kg", or an old price that only a style sheet strikes out. It can also be a priceSpecification that has expired or is for members.
- "$72 / 1 kg" is the 1 kg bag's price in a paragraph or cell of its own, as "$72 per 1 kg" is anywhere. After another size's price it's always a unit price, even if it's meant as the bag's.
- "$1 250" is read as $1, and "Lot 5 350 kr" as 5,350 kr.

**A bag that's in stock looks sold out.**
- "Not available for pickup", "Gift wrap unavailable", "Flavoring: None In stock" and "In stock: no waiting" all do that. So does "Back in stock" before a past date, or before "4/5 stars".
- A theme's hidden "Sold out" badge counts if it's placed where a real one would be. Elsewhere it's listed under "Not compared" if the button says "Add to basket" and not "Add to cart". A subscription's "Sold out" under a bare "Subscribe" in an email form is taken for the bag's.

**A right range is said to differ.**
- A right range above rows that have stock but no prices can fail the run.
- A range for the whole coffee can take a size from its card or a label near it, as in "From 250g: $18 – $55".
- A range that states no terms differs if its low end is a subscription's price.
- A "Regular price" range above a "Sale price" one is compared too, and so is a range of shipping costs under a heading or in a table.

**Items that are on the page are unmatched.**
- A page that's given by two different paths can count twice, leaving its items unmatched.
- Microdata that's repeated exactly, with codes and no sizes, does the same.

## Working on it

SPEC.md is the owner's brief, and NOTES.md has the rules for reading and matching. A change has to pass `stet prove --thorough` and `stet test --thorough --scripts`.

Python's html.parser and xml.etree.ElementTree split the files into tags and text, in a sandbox. The rest is Stet, and a run goes through src/ in this order:

1. feed.stet reads the feed's items. Like every source, it reads wording through description.stet and vocabulary.stet.
2. page.stet reads each page. panels.stet first erases other products, and then visible.stet, microdata_offers.stet and json_ld_offers.stet list what's left. pairing.stet lets those identify one another, and doubts.stet marks the prices that can't be trusted.
3. audit.stet matches items with offers, and comparison.stet and ranges.stet compare them.
4. report.stet writes the findings.

A module's tests are beside it. The tests that read a whole page are in src/page_tests/, and those that run the whole program are in src/main_tests/, with a file for each subject.
