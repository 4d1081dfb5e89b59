// Writes the draft minutes.
import ./admission
import ./business { Question }
import ./chamber { Decision, Entry }
import ./orders { OrderNumber, StandingOrders }
import ./page { Page }
import ./phrases
import ./proceedings { Step }
import ./record { Correction, Event }
import ./rulings { Refusal }

pub fn write(edit page: Page, standing: StandingOrders, steps: [Step]) {
  for step in steps {
    match step {
      :allowed(entries) => for entry in entries { write_entry(edit page, standing, entry) }
      :refused(event, refusal, _) => write_refusal(edit page, event, refusal)
    }
  }
}

fn write_entry(edit page: Page, standing: StandingOrders, entry: Entry) {
  match entry {
    :opened(date, present) => {
      page.heading("{standing.chamber}: draft minutes of {date}")
      page.line("Present: {if present.is_empty() { "nobody" } else { present.join(", ") }}.")
    }
    :closed(unfinished, lapsed) => {
      page.paragraph("The sitting closed.")
      for item in unfinished {
        page.detail("{phrases.item(item)} stands over as unfinished business.")
      }

      for item in lapsed { page.detail("{phrases.item(item)} lapsed.") }
    }
    :arrived(member) => page.paragraph("{member} arrived.")
    :left(member) => page.paragraph("{member} left.")
    :admitted(question) => write_motion(edit page, question)
    :corrected(correction, question) => write_correction(edit page, correction, question)
    :spoke(member, number) => page.paragraph("{member} spoke on motion {number}.")
    :decided(decision) => write_decision(edit page, decision)
    :amended(question) => write_new_reading(edit page, question)
    :resolved(question) => page.ruling(
      "Motion {question.number} was adopted as a resolution, in the words put.",
      [question.motion.effect.order],
    )
    :shelved(shelved) => page.ruling(
      "{phrases.item(shelved.business)} was {phrases.until(shelved)}.",
      [shelved.by.motion.effect.order],
    )
    :debate_closed(questions, order) =>
      page.ruling("Debate was closed on {phrases.list(questions)}.", [order])
    :dropped(questions, order) =>
      page.ruling("No decision will be taken on {phrases.list(questions)}.", [order])
    :returned(item, order) => {
      page.paragraph("Business was resumed.")
      page.ruling("{phrases.item(item)} returned as it was left.", [order])
      for question in item.questions { write_reading(edit page, question) }
    }
    :annulled(questions, order) => {
      page.ruling("The vote on {phrases.list(questions.last_items(1))} was annulled.", [order])
      for question in questions { write_reading(edit page, question) }
    }
  }
}

fn write_reading(edit page: Page, question: Question) {
  page.detail("Motion {question.number} reads:")
  page.wording(phrases.question(question))
}

fn write_new_reading(edit page: Page, question: Question) {
  page.detail("Motion {question.number} now reads:")
  page.wording(phrases.question(question))
}

fn write_motion(edit page: Page, question: Question) {
  on = if question.subject is some(subject) { " on motion {subject.number}" } else { "" }
  seconded = if question.seconder is some(member) { ", seconded by {member}" } else { "" }
  page.paragraph("{question.mover} moved motion {phrases.label(question)}{on}{seconded}:")
  page.wording(phrases.question(question))
  page.ruling("In order.", admission.authority_for(question.motion))
}

fn write_correction(edit page: Page, correction: Correction, question: Question) {
  order = question.motion.mover_may_correct else panic("other corrections are ruled out of order")
  change = phrases.edit_phrase(correction.place, correction.words)
  page.paragraph("{correction.member} corrected motion {phrases.label(question)} by {change}.")
  page.ruling("In order.", [order])
  write_new_reading(edit page, question)
}

fn write_decision(edit page: Page, decision: Decision) {
  motion = decision.question.motion
  page.paragraph("The question was put on motion {phrases.label(decision.question)}:")
  page.wording(phrases.question(decision.question))

  var authority: List<OrderNumber> = [motion.threshold.order]
  if decision.tally?.casting is not none and motion.has_casting_vote is some(rule) {
    authority.push(rule.order)
  }

  verdict = if decision.is_carried { "Carried" } else { "Lost" }
  needed = phrases.requirement(motion.threshold.value, decision.headcount)
  page.ruling("{verdict}: {phrases.tally(decision.tally)}. It needed {needed}.", authority)
}

fn write_refusal(edit page: Page, event: Event, refusal: Refusal) {
  var verdict = "Out of order"
  match event {
    :moves(proposal) => {
      page.paragraph("{proposal.mover} offered the following {proposal.motion.title}:")
      page.wording(phrases.proposal(proposal))
    }
    :corrects(correction) => {
      change = phrases.edit_phrase(correction.place, correction.words)
      page.paragraph(
        "{correction.member} sought to correct motion {correction.number} by {change}."
      )
    }
    :speaks(member) => page.paragraph("{member} sought to speak.")
    :votes(vote) => {
      page.paragraph("A vote was reported: {phrases.tally(vote.tally)}.")
      verdict = "The question stays undecided"
    }
    :opens(_, _) | :closes | :arrives(_) | :leaves(_) => panic("attendance isn't ruled on")
  }

  page.ruling("{verdict}: {phrases.reason(refusal.reason)}.", refusal.authority)
}
