# Notes

## Rules that always hold
1. A subscription price is never compared with a one-time price.
2. One bag size is never compared with another, even if they share a code.
3. An offer in a related-products panel, or a related product's in JSON-LD, is never taken for the main coffee's.
4. Every feed item is matched once, or reported as unmatched. One that plainly fits an offer is matched.
5. If matched offers differ in price or availability, the report says so, with the location of each. That includes a variant that the page shows as sold out, whether or not it prices it. If they agree, it reports no difference.
6. A source is said to stand alone exactly when at least two others state that price or availability, all that do agree, and it differs from them.
7. A sold-out size or subscription never makes another size, or the one-time purchase, look sold out.
8. A price's comparison is the same whichever grind it's for, and whatever the page says of the roast.
9. Every disagreement, unmatched item and unreadable or ambiguous price is in the report, and fails the run.
10. With `--strict`, exit code 0 means that every feed item was compared with its page and each source that's expected of that page, and nothing differed.
11. Every price in the coffee's JSON-LD is compared with each other source that has its variant, or the report says why not, unless it only repeats another.
12. Every price range that's shown for the coffee is compared with the feed, or listed under "Not compared". One whose ends are right never fails the run by itself.

## Other rules

These add to SPEC.md and README.md. "Listed" means listed under "Not compared".

### Files and visible text
- A file is UTF-8 unless it declares another encoding. One that can't be decoded stops the run. A feed with no items stops it before any page is read.
- Hidden and struck-out text, and the site's menus, aren't read. Such text is known only by its tag, attributes, inline style or a known class. The class "hidden" doesn't hide an element that also has block, flex, grid, inline or inline-block after sm:, md:, lg: or xl:, and "md:hidden" hides nothing. A dialog without "open" hides its text, but not its microdata.
- A form with an email field and no digit is skipped, unless it shows that something is out of stock by more than "when back in stock". Then that line is read, with the form's headings and labels, though not one with "subscribe" and no "save".

### What a visible price is for
- A price takes its size, grind, terms and stock from the nearest wording: its line, its card, its table row and column, the headings and labels before it, those after it, and the selected choices. src/vocabulary.stet lists the words.
- A menu's chosen option is the one that a browser shows: the last that's selected, or else the first that isn't disabled. A list box has none by default, and several selected in a multiple one count as none. In a menu with no prices, a group's label is part of each of its options.
- Radio buttons that have prices of their own are read as plain labels, whichever is chosen.
- A page's only price has no one size if its own line gives none, and a title or a label gives another than the chosen one.
- A visible code is "SKU: X" or a data-sku attribute. One that stands above several prices is given to none of them.
- The value of a detail whose name has "roast", "body", "acidity", "strength", "intensity", "sweetness", "brewing" or "best for" in it gives no grind, unless it's in an offer's own line or table row. The value is what follows the name: the rest of its line, the next line or list, or the cells beside or below it. "Light roast" and "Roasted to order" aren't names.
- "Roasted weekly", "Roasting | Weekly" and "every day" give no terms. "Brewing | 15 g" gives no size, nor does a sentence about brewing that mentions no bag.

### Amounts
- Unit prices (per kg, lb, oz or 100 g) and amounts after "was", "from", "above" or "save" aren't offers. That includes "Subscribe & save $16", which could be a discount. Nor is a column headed "Was", "You save" or "Per kg", in a row that has another price.
- An amount followed by "/ 1 kg" or "/ 1 lb" is a unit price too if it follows another size's price in its line, or in the nearest list item or cell around it. That price may have its size from any visible wording, such as its row or a heading. Any stock or terms in the unit price's line describe that price.
- In any source's price, an apostrophe or a no-break space (narrow too) between a whole number and exactly three digits separates thousands, unless a weight's unit or "%" follows. A plain space, or the start or end of an element, does so only if the currency comes after the digits. The number isn't one that ends a word such as "SL28" or "V 60", or counts bags, as in "250g x 2" or "pack of 3".

### Subscriptions
- A price is one-time unless something says otherwise. It's listed if that's in doubt: a bare "Subscribe" follows it, or it's an unexplained lower price on a page that sells subscriptions.
- Wording from "or subscribe" on, or from an "or" straight after a price, gives no terms to an earlier price or range in its line. Punctuation, a percentage and a unit price are passed over. Its size, grind and stock still count. If it has a different price, the line has several and is listed, even if one says "now" or "sale". The same goes for a name or a title in the other sources.
- A visible price before "or subscribe" may take terms from its card, its table or the wording before it. Otherwise it's one-time, and neither a "Subscribe" after it nor a higher price puts that in doubt.
- In "1kg $55 or subscribe (sold out)", the price is compared, and the stock is listed as contradicting itself, since it may be just the subscription's. After more wording, as in "or subscribe and save 10% (sold out)", it's the bag's.

### Stock
- Availability is in stock, out of stock, preorder or backorder. A page, microdata or JSON-LD that states none contradicts nothing, and "Add to cart" states none. "Almost sold out" is in stock. "None" straight after "Grind:" says nothing of stock.
- "Back in stock" is out of stock if a date follows in its line, past or future, with or without a colon, a comma, a dash or a bracket. A date is a month or a weekday in full or short, digits such as 2027-02-15, 15/02/2027 or 15/02, or wording such as "mid-February", "the 15th" or "next week". It isn't one in "Back in stock, March harvest" or "Back in stock: may sell out".
- "In stock soon", "In stock: No" and "In stock: 0" are out of stock. "In stock: 10" and "In stock: no minimum order" aren't.
- Wording that gives a variant's stock with no price is read as a price in its place would be, unless it describes a price. It may be a list item, a menu option, a card, a table's row or cell, or a paragraph that says little else. Its location is where the line with the stock wording begins. A page with no price or range at all is still listed.
- A sold-out grind or subscription that has no size is for the sizes of the price, or the group of prices, before it. Beside a range with no size, it's for each size that the page names, or is listed if there's none. No other source is said to leave it out.
- A bare "Sold out" in a table is for each column of prices that its cell spans. In a stock column of a row with no price, it's for them all.
- A bare "Sold out" that makes no offer near it sold out is listed, unless it's in a part that's headed by another name. Nor is it if its element has "badge" in its class, and the page has an "Add to cart" button that isn't disabled, hidden or in a panel. That may be any element out to its own block, such as a paragraph, that has no other line. A button is also disabled by its fieldset, or by aria-disabled.
- A size's stock with no price covers each of its priced grinds that states none. A size's price covers each of its unpriced grinds that isn't sold out.

### Panels and other coffees' cards
- A panel is known by a class, id or label such as "related", a heading such as "You may also like", isRelatedTo or isSimilarTo, or a Product with another name. src/announcements.stet lists the marks and headings.
- A panel's heading stands for the element that it begins, if that has an offer or is a section with more text. Otherwise it stands for what follows, up to the next heading of its rank, or a part that begins with one such as "Sizes". It also has each offer in that part that lies wholly before the heading, unless the part has the page's h1. If another coffee's heading comes straight after it, such headings don't end it. A legend, summary or caption stands for its own element. An h1 in a panel doesn't name the page's coffee.
- A card with an offer or a range is left out if it begins with a link that names another coffee, or with any link to another page if its first heading names one. A heading does so unless it's only a size, a grind, terms, this coffee's name or shop words such as "Our sizes". Before such a heading, a link to a picture or to the page itself doesn't count.
- An amount that's struck out or unseen, as in a script, doesn't change whose card it is, even before the link or inside it. Unseen words still count. But a linked card that shows no offer is left out for such an amount if it has microdata's Offer or JSON-LD, or if it states its stock beside something that's struck out.
- Without the link, such a card's price is listed as maybe another product's if the page has a different, plain price for that variant, as is a line such as "Peru 250g $15". The card that has the page's first price counts as plain against the others. If such a card or line has no price, it's listed where its stock differs from a plain offer's, which is taken to be in stock if it doesn't say. A range under another name is listed if it follows the page's first price and differs from the feed.
- A page's only Product is its coffee's, whatever its name, if it has no visible text. If leaving out Products leaves a page with no microdata offer, each is listed whose name is missing, or is the coffee's with more or fewer words.

### Price ranges
- "From $18 – $55" is a range. "Was $18 – $55" and "$18 – $18" aren't, and nor is a line whose second amount is a unit price. "$18 – $55 USD" is in one currency.
- A range in a sentence is read if a price there would be, or if the sentence has only the coffee's name and words about prices, such as "Price range". So "Shipping $5 – $10" isn't the coffee's.
- A range's terms are read as a price's would be. Its size and grind come from its line, its table row and column, the headings and labels before it, and its card if the page has other prices. Labels after it count only if the prices beside it have their sizes after them too, as they're taken to in a plain run of lines that ends with a bare size. A menu, or a sold-out size outside its card, gives it none.
- A range is compared with the items that have any size, grind and interval that it has. It's also right if it agrees with those of every grind and interval. The same goes for every size, if its own line gives none, and the page's other prices aren't all for other sizes.
- A range whose terms are in doubt passes if it agrees with the one-time items, the subscriptions or both together. They're in doubt as a price's are, or if it states none and is below another range on a page that sells subscriptions.
- A range that has no size, grind, terms or code beside it leaves the page to be read as if it weren't there, but that a bare "In stock" or "Pre-order", or a badge that's passed over, makes no offer. Any other keeps its wording from the prices around it, and the stock beside it is read as stock with no price.
- An item's currency differs from another's as it does between prices, so one that states none differs from none. Ranges are listed last.

### Microdata and JSON-LD
- Offers follow the same rules in both. An AggregateOffer with no offers in it counts only if it has one price, and not a range. Two different prices or availabilities in one Offer are unreadable.
- A visible offer and one in microdata are taken to be the same variant if an element has just one of each. For JSON-LD, the whole page has to have just one of each. Beside a price, stock with no price doesn't count as a second offer.
- Every script of type application/ld+json is read, unless it's in a panel. One that's empty, isn't strictly valid JSON or is nested more than 10,000 deep is listed at its start tag.
- A Product or ProductGroup is looked for at the top, in a top-level list, in "@graph", or as a mainEntity there. "@type" may be a list or a full address.
- An object with only "@id" stands for the one with that id in any script that's read. It may also repeat "@type". If several have the id, it stands for those in its own script, or else for them all. A reference that loops or leads nowhere gives nothing. A name that's repeated in an object has all of its values.
- Such a product is the coffee's if it has the coffee's name, with or without a size, grind or terms, or if its url leads to the page as a feed's link would. So are its variants, by hasVariant or isVariantOf. One under isRelatedTo or isSimilarTo, or in an ItemList, never is, even by reference, and nor are its variants. Another coffee's reference back to this one is a loop. A group that's written out in a found product's isVariantOf may be the coffee's too.
- If no product is the coffee's, each that was found and has offers or variants is listed. So is an offer of the coffee's that's written inside a related product, or has one as its itemOffered.
- A price in JSON-LD may be a string or a number, and is read exactly. Its location is the "{" of the object that holds it, or else the offer's. An offer that's reached twice counts once.

### The feed
- An item's price is its subscription_cost, or else its sale_price if the sale is running now, or else its price. A sale's date with no zone is in UTC.
- Its variant comes from its title, size, grind and product_detail, and failing those from unit_pricing_measure or product_weight. Its description and shipping weight are ignored.

### Sizes and packs
- Metric and imperial sizes are the same if they're within 1%.
- "2 x 250 g" is a size of its own, as is "2-pack" or "case of 2" in the same line or field as 250 g. In microdata and JSON-LD, such a count may also be in the name or size of the item that gives the weight.
- A feed item with a multipack, or with a count in its title or size, is that many bags of its weight, whichever field gives that. A count that's stated twice counts once, and a multipack that's 0, 1 or empty changes nothing.
- Different counts give no one size, and nor does a multipack that isn't a whole number in digits. A code may match such an item with a pack whose count it states, or with "0 x 250g" if it states none, but never with one bag.
- Two numbers with a slash and one unit give no one size, unless they're a half or quarters. "250/500g" names both sizes. What may be a fraction, such as "1/3 lb" or "2/5 lb", names only that part of a pound, so it's never compared with 3 lb or 5 lb.
- The first of those numbers isn't a weight if it's a price, as in "$18/250g", or ends a word such as "SL28". Nor is it after "Lot" or "pack of", if it would be under 50 g or the second is 1, as in "Lot 12 / 250g" and "Pack of 2 / 1 kg".

### Matching
- An item's codes are its id, GTIN and MPN, in any case. Its link counts by its last part, which isn't a size or "p", and has the query too if it's a script, the site's root or a word such as "product". Its name has to be exactly the coffee's, with or without a count such as "6-pack".
- An offer's url in JSON-LD and a feed item's link count as a shared code if they have the same last part and the same value of "variant=".
- An offer with no one size is matched only by a code that isn't used for several sizes. A code doesn't join a page's offers, without their sizes, if other codes show that the page gives it to several variants.
- An item is unmatched if its code is another size's, or if it fits several variants equally well. If its code matches it with one source all the same, another's variants that it fits are listed, unless they're compared with the first source.
- Where the feed is silent, an offer that fits several in another of the page's sources, and is compared with none, is listed.
- An offer with no grind or interval covers every one that has no offer of its own, so several feed items may be compared with one visible price. Of several that cover an item, one with its grind wins, then one with its interval, and then one that says "ground". Four weeks aren't a month.
- A source that gives one variant twice is also compared with itself. Two offers in JSON-LD that fit one variant count as that, whether each gives a code, a url or a size, unless they give different grinds or terms, their urls differ, or each has a code that the other lacks and the feed item doesn't have them all. Two with the same wording and a shared code always do.
