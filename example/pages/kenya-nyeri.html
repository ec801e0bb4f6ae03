<!doctype html>
<meta charset="utf-8">
<title>Kenya Nyeri | Hilltop Roasters</title>
<p>Free shipping over $40</p>
<main itemscope itemtype="https://schema.org/Product">
  <h1 itemprop="name">Kenya Nyeri</h1>
  <p>Blackcurrant and cane sugar. We brew 15 g to a cup.</p>
  <table>
    <tr><th>Bag<th>One-time<th>Every month<th>Stock
    <tr><td>12 oz<td><del>$20.00</del> $18.00<td>$16.20<td>In stock
    <tr><td>1 kg<td>$48.00<td>$43.20<td>Sold out
  </table>
  <select><option>Whole bean<option>Filter<option>Espresso</select>
  <div itemprop="offers" itemscope itemtype="https://schema.org/Offer">
    <meta itemprop="name" content="340 g">
    <meta itemprop="price" content="18.00"><meta itemprop="priceCurrency" content="USD">
    <link itemprop="availability" href="https://schema.org/InStock">
  </div>
  <div itemprop="offers" itemscope itemtype="https://schema.org/Offer">
    <meta itemprop="sku" content="KEN-1KG-WB">
    <meta itemprop="price" content="48.00"><meta itemprop="priceCurrency" content="USD">
    <link itemprop="availability" href="https://schema.org/InStock">
  </div>
  <section>
    <h2>You may also like</h2>
    <p itemprop="offers" itemscope itemtype="https://schema.org/Offer">
      House Espresso, 12 oz, $<span itemprop="price">15.00</span>
    </p>
  </section>
</main>
<script type="application/ld+json">
{"@context": "https://schema.org", "@type": "Product", "name": "Kenya Nyeri", "offers": [
  {"@type": "Offer", "sku": "KEN-340-FI", "price": 18, "priceCurrency": "USD"},
  {"@type": "Offer", "sku": "KEN-1KG-WB", "price": 45, "priceCurrency": "USD"}
]}
</script>
