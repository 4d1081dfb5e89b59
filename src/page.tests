test "wording is wrapped only between words" {
  var page = Page()
  long = "x".repeat(100)
  page.wording("{"word ".repeat(16)}{long} end")
  expect page.text.lines().map(line => line.trim())
    == ["word ".repeat(15).trim(), "word", long, "end"]
}

test "an order is cited once in a ruling" {
  var page = Page()
  page.ruling("In order.", ["5", "5"])
  page.ruling("Lost.", ["3", "4", "3"])
  expect page.text == "  In order. [Order 5]\n  Lost. [Orders 3, 4]\n"
}

test "a citation isn't split between lines" {
  var page = Page()
  page.ruling("x".repeat(70), ["3"])
  expect page.text.lines()[1] == "  [Order 3]"
}
