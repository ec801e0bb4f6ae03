fn seen(source: Str) -> List<Text> {
  visible_lines(Document.from_html(source)).map(line => line.text)
}

test "blocks and breaks end a line, and inline elements don't" {
  expect seen("<div>a <b>b</b><p>c<br>d</p>e</div><optgroup label=f><option>g")
    == ["a b", "c", "d", "e", "f", "g"]
}

test "a price may be split among elements" {
  expect seen("<b>$18.00</b><b>250g</b>") == ["$18.00 250g"]
  expect seen(each("$18<sup>50</sup>", "$18<small>.50</small>")) == ["$18.50"]
}

test "what a shopper can't see or would pass over is left out" {
  part = each(
    "<script>'$9'</script>",
    "<b hidden><i>$9</i></b>",
    "<b style='DISPLAY: none'>$9</b>",
    "<del>$9</del>",
    "<b class=price--compare-at>$9</b>",
    "<nav>Subscriptions</nav>",
    "<form><input type=email><button>Subscribe</button></form>",
    "<span class=visually-hidden>Variant sold out or unavailable</span>",
    "<header>$0.00</header>",
    "<footer>Cart $0</footer>",
  )
  expect seen("{part} $18") == ["$18"]
}

test "choices know whether they're selected" {
  source = each(
    "<select><option>yes<option>no</select>",
    "<select><option>no<option selected>yes</select>",
    "<label><input type=radio checked>yes</label><label><input type=radio><p>no</label>",
    "<input type=radio id=a><label for=a>no</label><label for=b>yes</label><input type=radio id=b checked>",
  )
  for line in visible_lines(Document.from_html(source)) {
    expect line.is_selected == (line.text == "yes")
  }
}

test "a price may be split after its point" { expect seen("$18.<sup>50</sup>") == ["$18.50"] }

test "a class for wide screens undoes the class 'hidden', and nothing else that hides" {
  (screen, display) =
    (each("sm", "md", "lg", "xl"), each("block", "flex", "grid", "inline", "inline-block"))
  for (source, is_seen) in [
    ("<p class='hidden _'>$9", true),
    ("<p class='_ price hidden'><b>$9</b>", true),
    ("<p class='hidden {display}'>$9", false),
    ("<p class='hidden print:{display}'>$9", false),
    ("<p class='hidden {screen}:hover:{display}'>$9", false),
    ("<p class='hidden {screen}:flex-row'>$9", false),
    ("<p class='hidden d-none _'>$9", false),
    ("<p hidden class='hidden _'>$9", false),
    ("<p class=hidden><b class=_>$9</b>", false),
    ("<p class=_><b class=hidden>$9</b>", false),
    ("<dialog class='hidden _'>$9", false),
  ] {
    expect (source, seen(source.replace("_", "{screen}:{display}")).has("$9")) == (source, is_seen)
  }
}

test "a dialog's text is seen only if it's open" {
  contents = each("$9", "<div><p>$9</div>", "<dialog open>$9</dialog>")
  expect seen("<dialog>{contents}</dialog><p>$18") == ["$18"]
  expect seen("<dialog {each("open", "OPEN=''")}>{contents}</dialog><p>$18") == ["$9", "$18"]
}

test "an email form ends the line around it only if it says that something is sold out" {
  around = "<div>250g <form>_<input type=email></form> $18</div>"
  expect seen(around.replace("_", "Subscribe")) == ["250g $18"]
  expect seen(around.replace("_", "<p hidden>Sold out</p>Monthly")) == ["250g", "$18"]
  expect seen(around.replace("_", "Sold out")) == ["250g", "Sold out", "$18"]
}

test "in an email form, 'when' neither puts a bag out of stock nor parts the words around it" {
  (text, is_read) = each(
    ("Notify me when back in stock", false),
    ("Notify me when back in stock next week", true),
    ("Back in stock when next week's roast is done", true),
    ("Ships daily, but not when sold out", false),
  )
  expect seen("<form>{text}<input type=email></form>").has(text) == is_read
}
