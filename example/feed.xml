<?xml version="1.0" encoding="UTF-8"?>
<rss version="2.0" xmlns:g="http://base.google.com/ns/1.0">
  <channel>
    <item>
      <g:id>KEN-340-FI</g:id>
      <title>Kenya Nyeri - 340g - Filter</title>
      <g:price>20.00 USD</g:price>
      <g:availability>in_stock</g:availability>
    </item>
    <item>
      <g:id>KEN-1KG-WB</g:id>
      <title>Kenya Nyeri - 1kg - Whole bean</title>
      <g:price>48.00 USD</g:price>
      <g:availability>out_of_stock</g:availability>
    </item>
    <item>
      <g:id>PER-340</g:id>
      <title>Peru Cajamarca - 340g</title>
      <g:price>17.00 USD</g:price>
      <g:availability>in_stock</g:availability>
    </item>
  </channel>
</rss>
