// Lays out printed text, and remembers which orders it has cited, so that it can quote them.
import unicode
import unicode/wrapping
import ./orders { OrderNumber, StandingOrders }

const columns = 80
const detail_indent = 2
const wording_indent = 6

pub type Page { pub readonly text: Text = "", cited: Set<OrderNumber> = Set() }

pub fn Page.new() -> Page { Page {} }

fn Page.gap(edit self) {
  if not @text.is_empty() { @text.push('\n') }
}

pub fn Page.heading(edit self, title: Str) {
  @paragraph(title)
  @line("=".repeat(min(unicode.display_width(title), columns)))
}

pub fn Page.paragraph(edit self, text: Str) {
  @gap()
  @line(text)
}

pub fn Page.line(edit self, text: Str) { @write(0, text) }

pub fn Page.detail(edit self, text: Str) { @write(detail_indent, text) }

// The exact words of a question stand by themselves, with nothing added.
pub fn Page.wording(edit self, text: Str) { @write(wording_indent, text) }

pub fn Page.ruling(edit self, text: Str, authority: [OrderNumber]) {
  numbers = Set.of(authority).keys()
  @cited.extend(numbers)
  citation = "[{if numbers.size == 1 { "Order" } else { "Orders" }} {numbers.join(", ")}]"

  // The citation is kept in one piece, so it may need a line of its own.
  var lines = wrap(text, columns - detail_indent)
  last = lines.pop() else ""
  for line in lines { @detail(line) }
  if unicode.display_width("{last} {citation}") <= columns - detail_indent {
    @detail("{last} {citation}")
  } else {
    @detail(last)
    @detail(citation)
  }
}

pub fn Page.quote_cited_orders(edit self, standing: StandingOrders) {
  if @cited.is_empty() { return }
  @heading("Standing orders cited")
  for number, order in standing.orders {
    if not @cited.has(number) { continue }
    @line("Order {number}: {order.title}")
    if order.says is some(says) { @detail(says) }
  }
}

fn Page.write(edit self, indent: Size, text: Str) {
  margin = " ".repeat(indent)
  for line in wrap(text, columns - indent) { @text.add("{margin}{line}\n") }
}

fn wrap(text: Str, width: Int) -> List<Text> {
  wrapping.at_spaces(text, F64(width), part => F64(unicode.display_width(part)))
}
