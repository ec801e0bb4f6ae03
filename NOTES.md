# Notes

## Open questions
- The spec doesn't say what the shop's pages look like. The program assumes saved HTML in English, and reads it as a shopper would, with no special markup. It should be tried on the shop's real pages.
- Is a variant that one source leaves out a mistake? Feeds often omit subscriptions, so it's listed but doesn't fail the run. A feed item that no page has does fail it.

## Rules that always hold
1. A subscription price is never compared with a one-time price.
2. One bag size is never compared with another, even if they share a code.
3. An offer in a related-products panel is never taken for the main coffee's.
4. Every feed item is matched once, or reported as unmatched.
5. If matched offers differ in price or availability, I'm told, with the location of each. If they agree, I'm not.
6. A source is said to stand alone only if the other two agree with each other and not with it.
