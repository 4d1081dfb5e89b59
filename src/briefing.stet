// Tells the chair where things stand, and what happens next.
import ./business { Question }
import ./chamber { Chamber }
import ./orders { StandingOrders }
import ./page { Page }
import ./phrases
import ./rulings
import ./voting { House }

pub fn write(edit page: Page, standing: StandingOrders, house: Chamber) {
  page.heading("The question now pending")
  if house.pending() is some(question) {
    if not house.is_sitting {
      page.line("No sitting is open. The next will begin with this question.")
    }

    page.line("Motion {phrases.label(question)}, moved by {question.mover}:")
    page.wording(phrases.question(question))
    if house.is_sitting {
      write_procedure(edit page, standing, house, question)
      write_forecast(edit page, standing, house)
    }

    write_waiting(edit page, house)
  } else {
    page.line(
      if house.is_sitting { "None. The floor is clear." } else { "None. No sitting is open." }
    )
  }

  if house.is_sitting { write_motions_in_order(edit page, standing, house) }
  write_shelf(edit page, house)
}

fn write_procedure(edit page: Page, standing: StandingOrders, house: Chamber, question: Question) {
  threshold = question.motion.threshold
  size = House { present: house.present.count(), seats: standing.seats }
  page.ruling("It needs {phrases.requirement(threshold.value, size)}.", [threshold.order])
  rulings.check_debate(house, standing, question) catch refusal {
    next = if refusal.reason is :no_quorum(_, _) {
      "It can't be debated or put"
    } else {
      "Put it at once"
    }

    return page.ruling("{next}: {phrases.reason(refusal.reason)}.", refusal.authority)
  }

  page.detail("It's open to debate.")
}

fn write_forecast(edit page: Page, standing: StandingOrders, house: Chamber) {
  (if_carried, entries) = house.foresee(standing, true)
  if entries is [:amended(subject), ..] {
    page.detail("If it's carried, motion {subject.number} will read:")
    page.wording(phrases.question(subject))
    page.detail("Carried or lost, {what_follows(if_carried)}.")
    return
  }

  page.detail("If it's carried, {what_follows(if_carried)}.")
  page.detail("If it's lost, {what_follows(house.foresee(standing, false).0)}.")
}

fn what_follows(house: Chamber) -> Text {
  if not house.is_sitting { return "the sitting closes" }
  question = house.pending() else return "the floor will be clear"
  "the next question is on motion {phrases.label(question)}"
}

fn write_waiting(edit page: Page, house: Chamber) {
  var waiting = house.floor.flat_map(item => copy item.questions)
  waiting.pop()
  if not waiting.is_empty() { page.paragraph("Waiting beneath it, nearest first:") }
  for question in reverse waiting {
    page.detail("Motion {phrases.label(question)}:")
    page.wording(phrases.question(question))
  }
}

fn write_motions_in_order(edit page: Page, standing: StandingOrders, house: Chamber) {
  var names = List<Text>()
  for name, motion in standing.motions {
    if rulings.can_be_moved(house, standing, motion) { names.push(name) }
  }

  if not house.has_quorum(standing) { page.paragraph("There's no quorum.") }
  page.paragraph(
    "Motions now in order: {if names.is_empty() { "none" } else { names.join(", ") }}."
  )
}

fn write_shelf(edit page: Page, house: Chamber) {
  if not house.shelf.is_empty() { page.heading("Business set aside") }
  for shelved in house.shelf {
    page.line("{phrases.item(shelved.business)} is {phrases.until(shelved)}.")
    for question in shelved.business.questions {
      page.detail("Motion {question.number} reads:")
      page.wording(phrases.question(question))
    }
  }
}
