#!/usr/bin/env python3
"""Runs the built program, $PROGRAM, on a made-up shop, and expects just the mistakes planted in it.

Each coffee has 18 variants, one of several layouts, a table of facts and a panel or a card for
another coffee. It has microdata, JSON-LD or both. Some sold-out variants have no visible price. Most
have a price range, and some of those are stale. An argument sets the number of coffees.
"""
import itertools
import json
import os
import random
import subprocess
import sys
from collections import namedtuple
from pathlib import Path

Variant = namedtuple("Variant", "terms size grind code cents is_in_stock")

ONE_TIME, MONTHLY = "one-time", "subscription every month"
SIZES = {"12 oz": "340g", "1 lb": "454g", "2.2 lb": "1kg"}  # The feed's wording, and the page's.
GRINDS = ["whole bean", "pour-over", "espresso"]
PANELS = [
    "<div class='related products'>{}</div>",
    "<section><h2>You may also like</h2>{}</section>",
    "<div><a href=/peru><img src=peru.jpg></a><h2>Peru Cajamarca</h2>{}</div>",
]
FACTS = "<table><tr><th>Roast<td>Medium<tr><th>Best for<td>Filter</table>"
LAYOUTS = [
    ("<ul>{}</ul>", "<li>{}, {}: <b>{}</b> ({})"),
    ("<select>{}</select>", "<option>{} / {} - {} - {}"),
    ("<table><tr><th>Size<th>Grind<th>Price<th>Stock{}</table>", "<tr><td>{}<td>{}<td>{}<td>{}"),
    ("<div>{}</div>", "<div><h3>{}</h3><p>{}<p>{}<p>{}</div>"),
    ("{}", "<h3>{} {}</h3><p>{}<p>{}</p>"),
]


def amount(variant):
    return f"{variant.cents // 100}.{variant.cents % 100:02}"


def visible(variants, layout, unpriced=()):
    frame, row = layout
    sections = []
    for terms, group in itertools.groupby(variants, lambda variant: variant.terms):
        rows = [
            row.format(
                SIZES[v.size],
                v.grind,
                "" if v in unpriced else f"${amount(v)}",
                "In stock" if v.is_in_stock else "Sold out",
            )
            for v in group
        ]
        sections.append(f"<h2>{terms}</h2>" + frame.format("\n".join(rows)))
    return "\n".join(sections)


def microdata(v):
    return f"""<div itemprop=offers itemscope itemtype=https://schema.org/Offer>
      <meta itemprop=name content="{v.size} / {v.grind} / {v.terms}"><meta itemprop=sku content={v.code}>
      <meta itemprop=price content={amount(v)}><meta itemprop=priceCurrency content=USD>
      <link itemprop=availability href=https://schema.org/{"InStock" if v.is_in_stock else "SoldOut"}></div>"""


def link(v):
    number, variant = v.code.removeprefix("C").split("-")
    return f"https://shop.example/products/{number}?variant={variant}"


def json_ld(name, variants, identified_by="name"):
    offers = [
        {
            "@type": "Offer",
            identified_by: link(v) if identified_by == "url" else f"{v.size} / {v.grind}",
            "category": v.terms,
            "price": v.cents / 100,
            "priceCurrency": "USD",
            "availability": "InStock" if v.is_in_stock else "SoldOut",
        }
        for v in variants
    ]
    product = {"@type": "Product", "name": name, "offers": offers}
    return f"<script type=application/ld+json>{json.dumps(product, indent=1)}</script>"


def feed_item(name, v, item_id):
    return f"""<item><g:id>{item_id}</g:id><title>{name} - {v.size} - {v.grind} - {v.terms}</title>
      <link>{link(v)}</link><g:price>{amount(v)} USD</g:price>
      <g:availability>{"in_stock" if v.is_in_stock else "out_of_stock"}</g:availability></item>"""


def price_range(name, variants, rng):
    """Returns a range of the one-time prices, and a finding for each end that it gets wrong."""
    by_price = sorted((v for v in variants if v.terms == ONE_TIME), key=lambda v: v.cents)
    ends = {"low": by_price[0], "high": by_price[-1]}
    stale = [end for end in ends if rng.random() < 0.2]
    low, high = (amount(v._replace(cents=v.cents + (end in stale))) for end, v in ends.items())
    findings = [f"{name} (price range): the {end} end differs from the feed" for end in stale]
    return f"<p>${low} &ndash; ${high}</p>", findings


def write_coffee(number, rng):
    """Writes a page, and returns its feed items and the findings that its mistakes should cause."""
    name = f"Espresso Lot {number}"
    variants = [
        Variant(*traits, f"C{number}-{index}", rng.randrange(900, 9000), rng.random() < 0.8)
        for index, traits in enumerate(itertools.product([ONE_TIME, MONTHLY], SIZES, GRINDS))
    ]
    embedded = rng.choice([["microdata"], ["JSON-LD"], ["microdata", "JSON-LD"]])
    sources = {source: list(variants) for source in ["page", *embedded, "feed"]}
    culprit, field = rng.choice(list(sources)), rng.choice(["price", "availability"])
    index, right = rng.choice(list(enumerate(variants)))
    change = {"cents": right.cents + 1} if field == "price" else {"is_in_stock": not right.is_in_stock}
    sources[culprit][index] = right._replace(**change)

    unpriced = [v for v in sources["page"] if not v.is_in_stock and rng.random() < 0.5]
    if field == "price":  # No source could stand alone on a price that the page doesn't state.
        unpriced = [v for v in unpriced if v.code != right.code]

    decoy = variants[0]._replace(cents=1)
    decoys = visible([decoy], rng.choice(LAYOUTS)) + microdata(decoy)
    head = ""
    if "JSON-LD" in sources:
        head = f"<head>{json_ld(name, sources['JSON-LD'], rng.choice(['name', 'url']))}</head>"
        decoys += json_ld(name, [decoy])

    parts = [
        FACTS + visible(sources["page"], rng.choice(LAYOUTS), unpriced),
        "\n".join(map(microdata, sources.get("microdata", []))),
        rng.choice(PANELS).format(decoys),
    ]
    rng.shuffle(parts)
    headline, stale = price_range(name, sources["feed"], rng) if number % 5 else ("", [])
    page = f"<main itemscope itemtype=https://schema.org/Product><h1>{name}</h1>{headline}{''.join(parts)}</main>"
    Path(f"pages/{number}.html").write_text(head + page)

    items = [feed_item(name, v, rng.choice([v.code, f"unrelated-{v.code}"])) for v in sources["feed"]]
    subject = f"{name} ({right.size}, {right.grind}, {right.terms})"
    return items, [f"{subject}: {field} differs, and the {culprit} stands alone", *stale]


def main():
    count = int(sys.argv[1]) if len(sys.argv) > 1 else 500
    rng = random.Random(1)
    Path("pages").mkdir()
    items, mistakes = zip(*(write_coffee(number, rng) for number in range(count)))
    expected = list(itertools.chain(*mistakes))
    body = "\n".join(itertools.chain(*items))
    Path("feed.xml").write_text(f"<rss xmlns:g='http://base.google.com/ns/1.0'><channel>{body}</channel></rss>")

    run = subprocess.run([os.environ["PROGRAM"], "feed.xml", "pages"], capture_output=True, text=True)
    assert run.returncode == 1, run.stderr
    _heading, _rule, *findings, summary = [line for line in run.stdout.splitlines() if line[:1].strip()]
    assert sorted(findings) == sorted(expected), sorted(set(findings) ^ set(expected))[:10]
    assert summary.endswith(f"({18 * count:,} matched, 0 unmatched), {len(expected):,} disagreements"), summary


main()
