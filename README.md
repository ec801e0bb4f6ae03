# coffee-check

Compares the prices and availability on a coffee roaster's product pages, in their microdata and in the shopping feed.
