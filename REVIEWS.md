# Reviews

Since these were written, bugs 1 and 4 of the first review have been fixed, and bugs 2, 3, 6 and 10 of the second. README.md lists the others as limits. The owner has settled that a range with no terms is one-time.

## 2027-01-08, at c3c33f8

I ran the built program on about 230 made-up pages: right and stale ranges, subscription wording, panels, stock, currencies, repeated pages and offers, cut files, and most of the gaps that README.md names. Folders reached through links and a piped feed work. Nothing panicked on 18,000 random pages. A page with 500 variants, 5,000 reviews or 5,000 nested elements takes under 2 s.

Unless a case says otherwise, the feed has K250 "Kenya Nyeri 250g" at 18.00 USD and K1 "Kenya Nyeri 1kg" at 55.00 USD, both in stock and linked to /products/kenya. The page kenya.html is this, and then the case's HTML:

    <script type="application/ld+json">{"@type": "Product", "name": "Kenya Nyeri", "offers": [
      {"@type": "Offer", "sku": "K250", "price": 18, "priceCurrency": "USD"},
      {"@type": "Offer", "sku": "K1", "price": 55, "priceCurrency": "USD"}]}</script>
    <h1>Kenya Nyeri</h1>

SIZES stands for `<ul><li>250g $18.00</li><li>1kg $55.00</li></ul>`.

### Bugs, worst first

1. **A one-time price is compared with a subscription's if its line goes on "or subscribe".**
   - Input: `<p>250g $18 — or subscribe and save 10%</p>`, or `<p>250g: buy now $18, or subscribe for $16.20</p>`. Take K1 out of both sources, and give the feed S250 "Kenya Nyeri 250g monthly" at 16.20 USD.
   - Right: $18 is the one-time price and agrees, or it's listed as in doubt. SPEC.md says that the two kinds are never compared.
   - Got: "(250 g, subscription every month): price differs, and the feed stands alone", with the page's $18 and the JSON-LD's K250 set against S250. K250 is unmatched.
   - It also hides mistakes. With the usual feed, `<p>250g $18</p><p>1kg $50 — or subscribe and save 10%</p>` exits 0, and the right range `<p>$18 – $55 — or subscribe and save 10%</p>` fails the run.
2. **A wrong price vanishes if another in its line says "now".**
   - Input: `<p>250g whole bean $19, ground now $18</p><p>1kg $55</p>`, with K250 titled "Kenya Nyeri 250g whole bean".
   - Right: $19 differs from 18.00 USD, or the line is listed as having several prices (NOTES.md, rule 10).
   - Got: an empty report and exit 0, even with `--strict`.
3. **"Sold out" on an input button is missed.**
   - Input: `<form>250g $18 <input type="submit" value="Add to cart"></form><form>1kg $55 <input type="submit" value="Sold out" disabled></form>`
   - Right: the 1 kg's availability differs (rule 7), as it does with `<button disabled>Sold out</button>`.
   - Got: an empty report and exit 0, even with `--strict`.
4. **Another coffee's linked card is taken for this coffee's if it's on sale.**
   - Input: `<p>250g $18</p><div><a href="/products/peru">Peru</a><p>1kg <del>$45</del> $40</p></div>`
   - Right: the card is left out, as it is without the `<del>`. NOTES.md makes such a card a panel (rule 3), and says that struck-out text is no offer.
   - Got: "Kenya Nyeri (1 kg, one-time): price differs, and the page stands alone", for Peru's $40. If Peru costs $55, it satisfies `--strict` for K1.
5. **A currency code before the sign is ignored.**
   - Input: `<p>250g CAD $18</p><p>1kg CAD $55</p>`
   - Right: both differ from the feed's USD, as "$18.00 CAD" does.
   - Got: an empty report and exit 0, even with `--strict`. So does the stale range `<p>USD $18 – USD $50</p>` before SIZES (rule 13).
6. **A link to the page's own reviews hides the range or price after it.**
   - Input: `<div><a href="/products/kenya#reviews">12 reviews</a><p>$18 – $50</p></div>` and SIZES.
   - Right: the high end differs (rule 13), as it does with `href="#reviews"`. README.md's exception is for a link to another page.
   - Got: an empty report and exit 0, even with `--strict`.
7. **One bag size is compared with another.** SPEC.md rules that out, and both of these pages are right.
   - SIZES and `<p>250g (2 bags) $34</p>` gives "price differs, and the page stands alone", with $34 set against one bag's $18. "Two 250g bags" is also read as one bag, on a page or in a feed title.
   - `<p>250–1000g: $18 – $55</p>` gives "the low end differs", with $18 set against K1's 55.00 USD (rule 14).
8. **A range of shipping costs is reported as the coffee's.**
   - Input: SIZES, and `<h2>Shipping</h2><p>$5 – $10</p>` or `<table><tr><th>Shipping</th><td>$5 – $10</td></tr></table>`.
   - Right: no disagreement. NOTES.md says that "Shipping $5 – $10" isn't the coffee's, and that a later range under another name is only listed.
   - Got: two disagreements, "Kenya Nyeri (price range): the low end differs from the feed", and the high end.
9. **Microdata that's repeated exactly leaves every item unmatched.**
   - Input: no JSON-LD, SIZES, and two identical microdata Products named "Kenya Nyeri". Each has two Offers with just a sku, a price and a currency: K250 at 18 USD, and K1 at 55 USD.
   - Right: both items match and agree. An item that plainly fits is matched (rule 4), and a source may give a variant twice.
   - Got: both are unmatched, with "it could be any of these", and exit 1.

### Known gaps that could hurt, for the owner to decide

Each of these follows from README.md or NOTES.md.

**A mistake passes with an empty report, even with `--strict`:**
- A stale range before SIZES, if it's written "$18 – $50 excl. VAT" or "$18 – 50", or its block begins with a link to the roaster. "incl. VAT" is checked. The ticket asks that every range be compared or listed.
- A wrong price in JSON-LD, on a page with right microdata, if the script follows a bare "You may also like" heading. The same goes for one named "Kenya Nyeri | Hilltop", if another script has a "Kenya Nyeri" with no offers, as a reviews widget adds.
- Peru's "1kg $55" under an unknown heading, such as "Try these next", counts as finding K1 in the page.
- A "Sold out" badge for no one variant beside a working "Add to cart", or a size whose option is only disabled.

**A mistake leaves the exit code 0 without `--strict`:**
- A line "Subscribe and save 10%" between the h1 and the prices makes them all subscriptions, so "1kg $50" isn't compared. "Monthly: sold out" after a price does the same to that price.
- "1kg $50" in "hidden md:table-cell", "d-none d-md-block" or a closed dialog, or under "Pairs well with" or a linked "Meet the farmer".
- A wrong price in JSON-LD whose offer has only a code that no other source has, or a subscription's code. A stale AggregateOffer range isn't mentioned at all.
- "We are very sorry, but the 1kg bag has sold out for this season."
- A code outranks both the link and the name. So a Peru item with the id 101 is compared with Kenya's "SKU: 101", and not with the different price on Peru's page.

**A right page is said to disagree:**
- "$16.20 – $55", where only the subscription costs $16.20. This is the open question in NOTES.md.
- "Regular price $20 – $60" above "Sale price $18 – $55", "From 250g: $18 – $55", and the two layouts in which README.md says that a range takes a nearby size.
- "$72 / 1 kg" in its own paragraph, a shipping table's row "Up to 1kg | $5", "$1 250" and "1 250 g".
- Another coffee's unlinked card, for a size that the page doesn't price, under a `<div>` that says "More coffees". The same goes for a bare h2 "You may also like", if an introduction comes before cards that have h2s.
- A theme's hidden "Sold out" badge in the price's own block, and "Flavoring: None In stock".
- A JSON-LD offer named "250g" with a subscription's code is compared with the one-time price. A lone one with K1's code is compared with the page's only price, for 250 g. SPEC.md rules out both.

## 2027-01-08, second review, at 57e780f

The code hasn't changed since the review above, so its bugs are still open and aren't repeated. I ran the built program on about 170 more made-up cases: the feed's fields and sale dates, schema.org's other properties, denials, restock dates, forms, coffees' and grinds' names, encodings, and pages that share a code or a link. Nothing panicked. An 18 MB page, 5,000 linked cards or a table of 250 ranges takes under 2 s, and a feed of 20,000 items about 7 s.

The feed, the start of the page and SIZES are as above. "Passes" means an empty report and exit 0, even with `--strict`.

### Bugs, worst first

1. **Saying that there's no subscription makes a price a subscription's.**
   - Input: `<p>250g $18</p><p>1kg $55 (not eligible for subscription)</p>`. The feed also has S1 "Kenya Nyeri 1kg monthly" at 50.00 USD.
   - Right: $55 is one-time, and agrees with K1. SPEC.md says that the two kinds are never compared. "Not available for subscription" is read rightly.
   - Got: "(1 kg, subscription every month): price differs", with $55 set against S1. Without S1, a wrong "1kg $50" exits 0, as it does with "(not a subscription)" or "(subscription not available)".
   - The same goes for a detail. Give K250 a product_detail "Subscription" with the value "Not available" or "N/A", and the page SIZES and `<p>250g monthly $16</p>`. The monthly $16 is set against K250's 18.00 USD. "Not available" in JSON-LD's additionalProperty does likewise.
2. **A bag that will be back in stock is read as in stock.**
   - Input: `<p>250g $18</p><p>1kg $55 Back in stock 15 Feb</p>`. Or "Back in stock" with "in early March", "mid-February" or "on 2027-02-15". Or "In stock soon", "In stock: No" or "In stock: 0".
   - Right: the 1 kg's availability differs, as with "Back in stock in March" (NOTES.md, rule 7 and "Comparing").
   - Got: it passes. If the feed rightly says out of stock, the report has a disagreement in which the page is "in stock".
3. **"Sold out" is missed in a form that asks for an email address.**
   - Input: `<p>250g $18</p><div><p>1kg $55</p><form><p>Sold out</p><input type="email"><button>Notify me</button></form></div>`
   - Right: the 1 kg's availability differs (rule 7), as it does with `type="text"`.
   - Got: it passes. So does a cart form with a disabled "Sold out" button and a gift recipient's email field.
4. **A line break in the h1 joins two words, and the coffee's own data is left out.**
   - Input: the h1 is `<h1>Kenya<br>Nyeri</h1>`, and the JSON-LD's product also has `"url": "/products/kenya"`. After SIZES comes a microdata Product with `<span itemprop="name">Kenya Nyeri</span>`, and Offers for K250 at 18 USD and K1 at 50 USD.
   - Right: "price differs, and the microdata stands alone", as with a space before the `<br>` (rule 5).
   - Got: it passes. Without the url and the microdata, a right page fails with "this JSON-LD may or may not be for the page's coffee", and the report calls it "KenyaNyeri".
5. **A word in a coffee's name is taken for its terms or its grind.** These pages have no JSON-LD, and both are right.
   - Input: `<h1>Monthly Special</h1><p>250g $18</p><p>250g subscription $16</p>`, with just the items "Monthly Special 250g" at 18.00 USD and "Monthly Special 250g subscription" at 16.00 USD.
   - Right: both agree, as with "House Special", or the terms are listed as in doubt (rule 1).
   - Got: two disagreements for "(250 g, subscription every month)", each with $18 set against $16.
   - Also `<h1>Higher Ground</h1><p>250g Whole Bean $18</p><p>250g Ground $19</p>` leaves the item "Higher Ground 250g Whole Bean" unmatched, with "it could be any of these". It plainly fits (rule 4), and "Higher Hill" matches. If the page prices only the ground bag, that $19 is set against the whole bean item.
6. **A six-pack in the feed is compared with one bag.**
   - Input: SIZES and `<p>6 x 250g $96</p>`. The feed also has K6 at 96.00 USD, as "Kenya Nyeri 250g" with `<g:multipack>6</g:multipack>`, or as "Kenya Nyeri 6-pack" with `<g:size>250g</g:size>`.
   - Right: K6 agrees with $96, or is unmatched (rule 2). NOTES.md promises to read a count only in the weight's own field, but SPEC.md rules this comparison out.
   - Got: "(250 g, one-time): price differs", with the page's $18 set against 96.00 USD.
7. **A link to the page's own variant hides its price.** This is near to bug 6 above.
   - Input: `<p>250g $18</p><p><a href="/products/kenya?variant=2">Large bag, 1kg: $50</a></p>`
   - Right: the 1 kg's price differs, as it does with `href="?variant=2"`.
   - Got: exit 0, and the 1 kg is "not found in the page".
8. **A subscription's price is compared with the one-time price if it says "once a fortnight".**
   - Input: `<p>250g $16 once a fortnight</p>`, or "delivered once a quarter".
   - Right: it's a subscription, as with "once a month" (rule 1).
   - Got: "(250 g, one-time): price differs, and the page stands alone".
9. **An offer's conflicting currency passes.**
   - Input: SIZES, with K1's offer in JSON-LD changed to `"price": "€55", "priceCurrency": "USD"`, or to 55 EUR with a priceSpecification of 55 USD. In microdata, give it a priceCurrency of USD and then one of EUR.
   - Right: the euro price differs from the feed's, or is listed as unreadable (rules 10 and 12, and "Two different prices … in one Offer are unreadable").
   - Got: each passes. So does `"priceCurrency": ["USD", "EUR"]`, while `["EUR", "USD"]` is a disagreement.
10. **A script in another coffee's linked card makes it this coffee's.** This is near to bug 4 above.
    - Input: `<p>250g $18</p><div><a href="/products/peru">Peru</a><p>1kg $40</p><script>x.replace(/a/,"$1")</script></div>`
    - Right: the card is left out, as it is without the script (rule 3).
    - Got: "Kenya Nyeri (1 kg, one-time): price differs, and the page stands alone", for Peru's $40.

### Gaps that could hurt, for the owner to decide

These follow from README.md or NOTES.md, or are wording and properties that neither promises to read.

**A mistake leaves the exit code 0, even with `--strict`:**
- "N/A" counts as a part number, and a code outranks the link and the name. An item "Peru Cajamarca 250g" at 18.00 USD with the mpn "N/A" is matched with Kenya's page, if only that has the same mpn. The $15 on Peru's own page isn't compared with it.
- "No" in a table's "In stock" column, "0 left", "No stock", "Coming soon", "Notify me when available" and "Back-ordered" all agree with a feed that says in stock.
- A wrong price in a second microdata Product named "Kenya Nyeri | Hilltop". The same goes for one in a Product whose itemtype ends in a slash, on a page with right JSON-LD.
- A stale range before SIZES, if its line goes on "+ shipping" or "12 reviews".

**A mistake leaves the exit code 0 without `--strict`:**
- The heading "Roasted in small batches every week" makes the prices under it weekly subscriptions. "Roasted twice weekly" and "roasted to order weekly" do so in a price's line. README.md excepts only what's "plainly" a roasting schedule.
- The heading "Get more from your beans" or "Bigger bag, similar taste" makes a panel of the prices under it.
- The h1 "Kenya Nyeri - Coffee Beans" makes a plain price whole bean, so it isn't compared with a ground item.

**A right page fails the run:**
- "Paper Filter", "Espresso Machine" and "Extra Fine" aren't grinds. Such an item is set against the whole bean price, and its own line "may be another product's".
- A link to /decaf/kenya also leads to coffee/kenya.html. "Hilltop Decaf Kenya 1kg" is set against that page's 1 kg, if decaf/kenya.html prices only 250 g.
- A Product's weight of 250 g is given to each of its offers that has only a code, so K1's 55 USD is set against the page's 250 g price.
- A priceSpecification that has expired by its validThrough, or is for members by validForMemberTier, is compared as today's price for everyone.
- "Not available for pickup", "not available in Canada" and "Gift wrap unavailable" make the price in their line sold out.
- A customer's review, "I paid $48 for 1kg last year", is the page's price if it shows no other for 1 kg.
- "250g (9 oz)", "5 lb (2.3 kg)" and "1 lb 8 oz" have no one size, so their items are unmatched.
