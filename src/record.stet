// The clerk's record of what happened, one event to a statement, and its reader.
import time { Date }
import ./amendment { Ordinal, Place, Quote }
import ./orders { Motion, StandingOrders }
import ./splitting
import ./statements { Statement }
import ./voting { Side, Tally }
import ./words { Word }

pub type Member = Text

// An amendment has a place, and its words are those that it would put there.
pub data Proposal {
  motion: Frozen<Motion>,
  mover: Member,
  seconder: Member?,
  words: List<Word>,
  place: Place?,
}

// A member's change to the numbered motion. Its place and words are given as an amendment's are.
pub data Correction { member: Member, number: Size, place: Place, words: List<Word> }

// `on` is the motion that the clerk believes is being put. With no tally, nobody objected.
pub data Vote { on: Size?, tally: Tally? }

pub type Event =
  | opens(Date, List<Member>)
  | closes
  | arrives(Member)
  | leaves(Member)
  | moves(Proposal)
  | corrects(Correction)
  | speaks(Member)
  | votes(Vote)

pub fn read_event(take line: Statement, standing: StandingOrders) -> Event {
  event = if line.eat("sitting") {
    read_sitting(edit line)
  } else if line.eat("vote") {
    :votes(read_vote(edit line))
  } else {
    read_act(edit line, standing)
  }

  line.finish()
  event
}

fn read_member(edit line: Statement) -> Member { line.word_or_quotation("a member's name") }

fn read_sitting(edit line: Statement) -> Event {
  if line.eat("closes") { return :closes }
  date = line.eat_parsed(text => Date.parse(text))
    else fail line.expected("`closes` or a date such as 2027-01-31")
  line.keyword("present")
  var present = List<Member>()
  while not line.is_finished() {
    // Otherwise "Ada Orr" would count as two members toward the quorum.
    if not present.is_empty() and not line.is_at_comma() {
      fail line.expected("a comma (a name with spaces goes in quotation marks)")
    }

    present.push(read_member(edit line))
  }

  :opens(date, present)
}

fn read_vote(edit line: Statement) -> Vote {
  on: Size? = if line.eat("on") { line.count("a motion's number") } else { none }
  if line.eat("without objection") { return Vote { on, tally: none } }
  ayes = line.count("`without objection` or the number of votes for")
  line.keyword("for")
  noes = line.count("the number of votes against")
  line.keyword("against")
  abstentions = line.eat_count()
  if abstentions is not none { line.keyword("abstaining") }
  casting: Side? = if line.eat("chair for") {
    :aye
  } else if line.eat("chair against") {
    :no
  } else {
    none
  }

  Vote { on, tally: Tally { ayes, noes, abstentions: abstentions else 0, casting } }
}

fn read_act(edit line: Statement, standing: StandingOrders) -> Event {
  member = read_member(edit line)
  if line.eat("arrives") { return :arrives(member) }
  if line.eat("leaves") { return :leaves(member) }
  if line.eat("speaks") { return :speaks(member) }
  if line.eat("corrects") { return :corrects(read_correction(edit line, member)) }
  if not line.eat("moves") {
    can_correct = standing.motions.any((_, each) => each.mover_may_correct is not none)
    corrects = if can_correct { "`corrects`, " } else { "" }
    fail line.expected("`moves`, {corrects}`speaks`, `arrives` or `leaves`")
  }

  motion = line.eat_parsed(name => copy standing.motions.get(name))
    else fail line.expected("one of the chamber's motions ({standing.motions.keys().join(", ")})")
  var proposal = Proposal { motion, mover: member, seconder: none, words: [], place: none }
  if motion.effect.value is :amend {
    (place, inserted) = read_change(edit line)
    proposal.place = place
    proposal.words = inserted
  } else if motion.takes_words() {
    wanted = "the words for \"{motion.question}\""
    if line.eat("seconded by") { fail line.mistake("expected {wanted} before the seconder") }
    proposal.words = splitting.split(line.word_or_quotation(wanted))
  }

  if line.eat("seconded by") { proposal.seconder = read_member(edit line) }
  :moves(proposal)
}

fn read_correction(edit line: Statement, take member: Member) -> Correction {
  number = line.count("a motion's number")
  (place, inserted) = read_change(edit line)
  Correction { member, number, place, words: inserted }
}

fn read_change(edit line: Statement) -> (Place, List<Word>) {
  if line.eat("add") { return (:at_end, read_words(edit line)) }
  if line.eat("substitute") { return (:whole, read_words(edit line)) }
  if line.eat("strike") {
    place: Place = :instead_of(read_quote(edit line))
    return (place, if line.eat("insert") { read_words(edit line) } else { [] })
  }

  if not line.eat("insert") {
    fail line.expected("`strike`, `insert`, `add` or `substitute`")
  }

  inserted = read_words(edit line)
  if line.eat("after") { return (:after(read_quote(edit line)), inserted) }
  if line.eat("before") { return (:before(read_quote(edit line)), inserted) }
  fail line.expected("`after` or `before`")
}

fn read_words(edit line: Statement) -> List<Word> { splitting.split(line.quotation("words")) }

fn read_quote(edit line: Statement) -> Quote {
  which = line.eat_parsed(parse_ordinal)
  Quote { words: read_words(edit line), which }
}

fn parse_ordinal(text: Str) -> Ordinal? {
  number = try Ordinal.of(try text.trim_end_chars(ordinal_letters).to_int())
  if text == amendment.ordinal_text(number) { number } else { none }
}

const ordinal_letters = ascii_set("stndrh")
