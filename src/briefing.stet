// Tells the chair where things stand, and what happens next.
import ./admission
import ./business { Question }
import ./chamber { Chamber }
import ./orders { StandingOrders }
import ./page { Page }
import ./phrases
import ./rulings
import ./voting { Headcount }

pub fn write(edit page: Page, standing: StandingOrders, chamber: Chamber) {
  page.heading("The question now pending")
  if chamber.pending() is some(question) {
    if not chamber.is_sitting {
      page.line("No sitting is open. The next will begin with this question.")
    }

    page.line("Motion {phrases.label(question)}, moved by {question.mover}:")
    page.wording(phrases.question(question))
    if chamber.is_sitting {
      write_procedure(edit page, standing, chamber, question)
      write_forecast(edit page, standing, chamber)
    }

    write_waiting(edit page, chamber)
  } else {
    page.line(
      if chamber.is_sitting { "None. The floor is clear." } else { "None. No sitting is open." }
    )
  }

  if chamber.is_sitting { write_motions_in_order(edit page, standing, chamber) }
  write_shelf(edit page, chamber)
}

fn write_procedure(
  edit page: Page,
  standing: StandingOrders,
  chamber: Chamber,
  question: Question,
) {
  threshold = question.motion.threshold
  headcount = Headcount { present: chamber.present.count(), seats: standing.seats }
  page.ruling("It needs {phrases.requirement(threshold.value, headcount)}.", [threshold.order])
  rulings.check_debate(chamber, standing, question) catch refusal {
    next = if refusal.reason is :no_quorum(_, _) {
      "It can't be debated or put"
    } else {
      "Put it at once"
    }

    return page.ruling("{next}: {phrases.reason(refusal.reason)}.", refusal.authority)
  }

  page.detail("It's open to debate.")
}

fn write_forecast(edit page: Page, standing: StandingOrders, chamber: Chamber) {
  (if_carried, entries) = chamber.foresee(standing, true)
  if entries is [:amended(subject), ..] {
    page.detail("If it's carried, motion {subject.number} will read:")
    page.wording(phrases.question(subject))
    page.detail("Carried or lost, {what_follows(if_carried)}.")
    return
  }

  page.detail("If it's carried, {what_follows(if_carried)}.")
  page.detail("If it's lost, {what_follows(chamber.foresee(standing, false).0)}.")
}

fn what_follows(chamber: Chamber) -> Text {
  if not chamber.is_sitting { return "the sitting closes" }
  question = chamber.pending() else return "the floor will be clear"
  "the next question is on motion {phrases.label(question)}"
}

fn write_waiting(edit page: Page, chamber: Chamber) {
  var waiting = chamber.floor.flat_map(item => copy item.questions)
  waiting.pop()
  if not waiting.is_empty() { page.paragraph("Waiting beneath it, nearest first:") }
  for question in reverse waiting {
    page.detail("Motion {phrases.label(question)}:")
    page.wording(phrases.question(question))
  }
}

fn write_motions_in_order(edit page: Page, standing: StandingOrders, chamber: Chamber) {
  var names = List<Text>()
  for name, motion in standing.motions {
    if admission.can_be_moved(chamber, standing, motion) { names.push(name) }
  }

  if not chamber.has_quorum(standing) { page.paragraph("There's no quorum.") }
  page.paragraph(
    "Motions now in order: {if names.is_empty() { "none" } else { names.join(", ") }}."
  )
}

fn write_shelf(edit page: Page, chamber: Chamber) {
  if not chamber.shelf.is_empty() { page.heading("Business set aside") }
  for shelved in chamber.shelf {
    page.line("{phrases.item(shelved.business)} is {phrases.until(shelved)}.")
    for question in shelved.business.questions {
      page.detail("Motion {question.number} reads:")
      page.wording(phrases.question(question))
    }
  }
}
