import unicode
import ./trial { Trial, with_amended_amendment }
import ./words

test "what can't have happened is a mistake in the record" {
  var sitting = Trial()
  expect sitting.reject(`Zed moves main "Go.", seconded by Ben`) == "Zed isn't present"
  expect sitting.reject(`Ada moves main "Go.", seconded by Zed`) == "Zed isn't present"
  expect sitting.reject("Zed leaves") == "Zed isn't present"
  expect sitting.reject("Ada arrives") == "Ada is already present"
  expect sitting.reject("Ada speaks") == "there's no question to speak on"
  expect sitting.reject("Hal arrives\nIvy arrives\nJo arrives").contains("no seat for Jo")
  expect sitting.reject("sitting 2027-01-10, present Ada") == "the last sitting hasn't closed"
  expect sitting.reject("sitting closes\nAda leaves") == "no sitting is open"
  expect sitting.reject("sitting 2027-01-08, present Ada").contains("dated before")
  expect sitting.reject("sitting 2027-01-09, present Ada, Ada") == "Ada is already present"
}

test "a member isn't counted twice because her name was typed another way" {
  var sitting = Trial()
  sitting.play("\"Siân Orr\" arrives")
  again = each("Sia\u{302}n Orr", "Siân\u{a0}Orr")
  expect sitting.reject("\"{again}\" arrives") == "Siân Orr is already present"
}

test "a member isn't counted twice because her name was typed in other capitals" {
  names = each(
    ["Hal", "hal"],
    ["Émile", "éMILE"],
    ["Siân Orr", "SIA\u{302}N orr"],
    ["Οδυσσεύς", "ΟΔΥΣΣΕΎΣ"],
    ["Weiß", "WEISS"],
    ["Işık", "IŞIK"],
  )
  (first, again) = each((names[0], names[1]), (names[1], names[0]))
  message = "{unicode.nfc(first)} is already present"
  var sitting = Trial()
  expect sitting.reject("\"{first}\" arrives\n\"{again}\" arrives") == message
  sitting.play("sitting closes")
  expect sitting.reject("sitting 2027-01-09, present \"{first}\", Ada, \"{again}\"") == message
}

test "names that differ in more than capitals are two members" {
  (first, second) = each(("Zoë", "Zoe"), ("Zoë", "ZOE"), ("Weiß", "Weiss"), ("Sıla", "Sila"))
  var sitting = Trial()
  sitting.play("{first} arrives\n{second} arrives")
}

test "capitals count everywhere else, and a member who has left keeps nobody out" {
  var sitting = Trial()
  line = each(
    "ada leaves",
    "ada speaks",
    `ada moves main "Go."`,
    `Ben moves main "Go.", seconded by ada`,
  )
  expect sitting.reject(line) == "ada isn't present"
  sitting.play("Ada leaves\nada arrives")
  expect sitting.reject("Ada arrives") == "ada is already present"
}

test "words that were pasted in are found by how they look" {
  var sitting = Trial()
  pasted = each("the\u{a0}café", "the cafe\u{301}", "the ca\u{ad}fé")
  sitting.move("main \"Shut {pasted} and paint the café.\"")
  sitting.carry(`amend strike 1st "the café", insert "the bar"`)
  expect sitting.stack() == ["1 Shut the bar and paint the café."]
}

test "a dash or a quotation mark doesn't hide a word from an amendment" {
  var sitting = Trial()
  sitting.move(`main "Mend the quay—the pier can wait—and the ‘Gull’, and paint Gull on her."`)
  sitting.carry(`amend strike 2nd "the", insert "our"`)
  sitting.carry(`amend strike 1st "Gull", insert "Tern"`)
  expect sitting.stack()
    == ["1 Mend the quay—our pier can wait—and the ‘Tern’, and paint Gull on her."]
}

fn decision(entries: [Entry]) -> Decision {
  :decided(found) = entries[0] else panic("nothing was decided")
  found
}

test "each vote is on the wording that the votes before it left" {
  var sitting = with_amended_amendment()
  inner = each(true, false)
  outer = each(true, false)
  sitting.play(if inner { "vote 4 for, 3 against" } else { "vote 3 for, 4 against" })
  inserted = if inner { "£700 a month" } else { "£700 a year" }
  expect sitting.stack() == ["1 Pay £500 for the quay.", "2 {inserted}"]

  sitting.play(if outer { "vote 4 for, 3 against" } else { "vote 3 for, 4 against" })
  final = if outer { "Pay {inserted} for the quay." } else { "Pay £500 for the quay." }
  expect sitting.play("vote on 1 without objection") is [:decided(put), :resolved(adopted)]
    and words.join(put.question.words) == final
    and adopted == put.question
  expect sitting.stack().is_empty()
}

test "interrupted business is where it was when the interruption ends" {
  var sitting = with_amended_amendment()
  before = copy sitting.chamber.floor
  sitting.move(`privilege "Clear the gallery."`)
  sitting.move(`amend add "Lock it."`)
  sitting.play("vote without objection")

  // This needs five of the nine seats.
  expect not decision(sitting.play("vote 4 for, 0 against")).is_carried
  expect sitting.chamber.floor == before
}

test "a tie waits for the chair, who has no vote otherwise" {
  var sitting = with_amended_amendment()
  expect sitting.refuse("vote 3 for, 3 against") is (:needs_casting_vote, "4")
  expect sitting.refuse("vote 3 for, 4 against, chair for") is (:no_casting_vote, "4")
  expect sitting.refuse("vote 0 for, 0 against, chair for") is (:no_casting_vote, "4")
  expect decision(sitting.play("vote 3 for, 3 against, chair for")).is_carried
  expect not decision(sitting.play("vote 3 for, 3 against, chair against")).is_carried
  sitting.move(`privilege "Clear the gallery."`)
  expect sitting.refuse("vote 3 for, 3 against, chair for") is (:no_casting_vote, "12")
}

test "without a casting vote, a tie is lost" {
  var sitting = Trial("order X \"X\"\nmotion main\nno casting vote")
  sitting.move(`main "Go."`)
  expect sitting.refuse("vote 3 for, 3 against, chair for") is (:no_casting_vote, "X")
  expect not decision(sitting.play("vote 3 for, 3 against")).is_carried
}

test "a vote has to be on the pending question, and among those present" {
  var sitting = with_amended_amendment()
  expect sitting.reject("vote on 2 without objection")
    == "the question is on motion 3, not motion 2"
  expect sitting.reject("vote 4 for, 3 against, 1 abstaining")
    == "8 are counted, but only 7 are present"
  sitting.play("Ed leaves\nFlo leaves\nGus leaves")
  expect sitting.refuse("vote without objection") is (:no_quorum(4, 5), "1")
  var empty = Trial()
  expect empty.reject("vote without objection") == "there's no question to vote on"
}

test "closure ends debate and amendment on its subject, and not on what's beneath" {
  var sitting = Trial()
  sitting.move(`main "Pay £500."`)
  sitting.move(`amend add "Pay today."`)
  sitting.move("close")
  sitting.play("vote 4 for, 3 against\nCy speaks")
  sitting.carry("close")
  expect sitting.refuse("Cy speaks") is (:debate_closed(2), "9")
  expect sitting.refuse_motion(each(`amend strike "today"`, "postpone 2027-02-06", "close"))
    is (:debate_closed(2), "9")

  // Tabling is still in order, and the closure comes back with the business.
  sitting.carry("table")
  sitting.carry("take-up 1")
  expect sitting.refuse("Cy speaks") is (:debate_closed(2), "9")
  sitting.play("vote without objection\nCy speaks")
}

test "a closure that applies to the main motion covers its amendments" {
  var sitting = with_amended_amendment("""
    order X "X"
    motion guillotine
    question "That every question be now put."
    effect close debate
    rank 6
    applies to main
    """)
  expect sitting.carry("guillotine") is [_, :debate_closed([_, _, _], "X")]
}

test "withdrawal removes only the pending question" {
  var sitting = with_amended_amendment()
  sitting.move("withdraw")
  expect not decision(sitting.play("vote 6 for, 1 against")).is_carried
  sitting.carry("withdraw")
  expect sitting.stack() == ["1 Pay £500 for the quay.", "2 £700 a year"]
}

test "an amendment reaches past a motion that it outranks" {
  var sitting = Trial()
  sitting.move(`main "Pay £500."`)
  sitting.move("drop")
  sitting.carry(`amend strike "£500", insert "£5"`)
  expect sitting.stack() == ["1 Pay £5.", "2 "]
  expect sitting.play("vote without objection") is [_, :dropped([_], "11")]
  expect sitting.stack().is_empty()
}

test "adjournment needs no quorum, keeps unfinished business and lets a recess lapse" {
  var sitting = with_amended_amendment()
  before = copy sitting.chamber.floor
  sitting.move(`recess "an hour"`)
  sitting.play("Ed leaves\nFlo leaves\nGus leaves")
  expect sitting.carry("adjourn") is [_, :closed([_], [_])]
  expect not sitting.chamber.is_sitting and sitting.chamber.floor == before
}

// Moves a `grant` motion, which has this question, and which may be amended and corrected.
fn with_grant(question: Str, blank: Str) -> Trial {
  var sitting = Trial("""
    order G "Grants"
    motion grant
    question "{question}"
    effect resolve
    rank 1
    mover may correct
    motion alter
    effect amend
    rank 2
    applies to grant, alter
    """)
  sitting.move("grant \"{blank}\"")
  sitting
}

const for_the_year = "That the Board pay ___ for the year."

test "an ordinal counts in the whole question, in an amendment or a correction" {
  var sitting = with_grant(for_the_year, "the cook and the crew")
  (which, result) = each(("2nd", "1 a cook and the crew"), ("3rd", "1 the cook and a crew"))
  change = "strike {which} \"the\", insert \"a\""
  if each(true, false) {
    sitting.carry("alter {change}")
  } else {
    sitting.play("Ada corrects 1, {change}")
  }

  expect sitting.stack() == [result]
}

test "an appearance that isn't wholly in the blank is counted, and can't be named" {
  var sitting = with_grant(for_the_year, "the cook and pay the crew for")
  quote = each(`1st "the"`, `4th "the"`, `5th "the"`, `1st "pay the"`, `1st "for for"`, `1st "."`)
  change = each("strike {quote}", "insert \"x\" after {quote}", "insert \"x\" before {quote}")
  expect sitting.refuse_motion("alter {change}") is (:unplaced(1, _), "G")
  expect sitting.refuse("Ada corrects 1, {change}") is (:unplaced(1, _), "G")
  sitting.carry(`alter strike 2nd "pay the"`)
  expect sitting.stack() == ["1 the cook and crew for"]
}

test "words with no ordinal are sought in the blank, and an amendment's own words count alone" {
  var sitting = with_grant(for_the_year, "the cook")
  sitting.move(`alter strike "the", insert "the mate and the"`)
  sitting.carry(`alter strike 1st "the", insert "a"`)
  sitting.play("vote without objection")
  expect sitting.stack() == ["1 a mate and the cook"]
}

test "a word that the blank only finishes or begins is counted as it's heard" {
  var sitting = with_grant("That £___% be paid.", "5 or £5 or 5 or 5% or 5")
  expect sitting.refuse_motion("alter strike {each(`1st "£5"`, `2nd "5"`, `2nd "5%"`)}")
    is (:unplaced(1, _), "G")
  sitting.carry(`alter strike 2nd "£5", insert "£6"`)
  sitting.carry(`alter strike 1st "5", insert "7"`)
  sitting.carry(`alter strike 1st "5%", insert "8%"`)
  expect sitting.stack() == ["1 5 or £6 or 7 or 8% or 5"]
}

test "a pending amendment keeps its count among the fixed words through a correction" {
  var sitting = with_grant(for_the_year, "the cok and the crew")
  sitting.move(`alter strike 2nd "the", insert "a"`)
  expect sitting.refuse(`Ada corrects 1, insert "the mate," before 2nd "the"`)
    is (:already_being_amended(2), "G")
  sitting.play("Ada corrects 1, strike \"cok\", insert \"cook\"\nvote without objection")
  expect sitting.stack() == ["1 a cook and the crew"]
}

test "a pasted apostrophe and a typed one are found as one mark, and printed as they were" {
  var sitting = Trial()
  sitting.move(`main "Mend the Board’s boat, the Board's quay and the Board's pier."`)
  quote = each("Board's", "Board’s")
  expect sitting.refuse_motion("amend strike \"{quote}\"") is (:unplaced(1, _), _)
  sitting.carry("amend strike 2nd \"{quote}\", insert \"town's\"")
  sitting.carry("amend insert \"old\" after 1st \"{quote}\"")
  expect sitting.stack() == ["1 Mend the Board’s old boat, the town's quay and the Board's pier."]
}

test "changing one apostrophe to the other is a change" {
  var sitting = with_grant("___", "Mend the Board’s boat.")
  quote = each("Board's", "Board’s")
  expect sitting.refuse_motion("alter strike \"{quote}\", insert \"Board’s\"")
    is (:changes_nothing(1), _)
  change = "strike \"{quote}\", insert \"Board's\""
  if each(true, false) {
    sitting.carry("alter {change}")
  } else {
    sitting.play("Ada corrects 1, {change}")
  }

  expect sitting.stack() == ["1 Mend the Board's boat."]
}

test "a straight mark keeps its spacing if it's put back at the same end, facing the same way" {
  (change, result) = each(
    (`strike "| today", insert "| tomorrow"`, "Name her |Old Tern| tomorrow."),
    (`strike "her |", insert "it |"`, "Name it |Old Tern| today."),
    (`strike "|Old", insert "|"`, "Name her |Tern| today."),
    (`strike 2nd "|", insert "| or |Gull|"`, "Name her |Old Tern| or |Gull| today."),
    (`strike "her |", insert "her |Gull|"`, "Name her |Gull| Old Tern| today."),
    (`strike "| today", insert "so |"`, "Name her |Old Tern so |."),
  )
  (typed, mark) = each((`\"`, `"`), ("'", "'"))
  var sitting = with_grant("___", "Name her |Old Tern| today.".replace("|", typed))
  if each(true, false) {
    sitting.carry("alter {change.replace("|", typed)}")
  } else {
    sitting.play("Ada corrects 1, {change.replace("|", typed)}")
  }

  expect sitting.stack() == ["1 {result.replace("|", mark)}"]
}

test "so it does if a second amendment puts it back, and putting back just that is no change" {
  var sitting = with_grant("___", "Name her 'Tern' today.")
  expect sitting.refuse_motion("alter strike {each("1st", "2nd")} \"'\", insert \"'\"")
    is (:changes_nothing(1), _)
  sitting.move(`alter strike "' today", insert "tomorrow"`)
  sitting.carry(`alter insert "'" before "tomorrow"`)
  sitting.play("vote without objection")
  expect sitting.stack() == ["1 Name her 'Tern' tomorrow."]
}
