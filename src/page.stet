// Lays out printed text, and remembers which orders it has cited, so that it can quote them.
import unicode
import unicode/wrapping
import ./orders { OrderNumber, StandingOrders }

const columns = 80

pub type Page { pub readonly text: Text = "", cited: Set<OrderNumber> = Set() }

pub fn Page.new() -> Page { Page {} }

fn Page.gap(edit self) {
  if not @text.is_empty() { @text.push('\n') }
}

pub fn Page.heading(edit self, title: Str) {
  @paragraph(title)
  @line("=".repeat(min(unicode.display_width(title), columns)))
}

pub fn Page.paragraph(edit self, text: Str) {
  @gap()
  @line(text)
}

pub fn Page.line(edit self, text: Str) { @write(0, text) }

pub fn Page.detail(edit self, text: Str) { @write(2, text) }

// The exact words of a question stand by themselves, with nothing added.
pub fn Page.wording(edit self, text: Str) { @write(6, text) }

pub fn Page.ruling(edit self, text: Str, authority: [OrderNumber]) {
  numbers = Set.of(authority).keys()
  @cited.extend(numbers)
  @detail("{text} [{if numbers.size == 1 { "Order" } else { "Orders" }} {numbers.join(", ")}]")
}

pub fn Page.quote_cited_orders(edit self, standing: StandingOrders) {
  if @cited.is_empty() { return }
  @heading("Standing orders cited")
  for number, order in standing.orders {
    if not @cited.has(number) { continue }
    @line("Order {number}: {order.title}")
    if order.says is some(says) { @detail(says) }
  }
}

fn Page.write(edit self, indent: Size, text: Str) {
  margin = " ".repeat(indent)
  for line in wrapping.at_spaces(
    text,
    F64(columns - indent),
    part => F64(unicode.display_width(part)),
  ) {
    @text.add("{margin}{line}\n")
  }
}
