// The list of the resolutions that are in force.
import ./journal { Journal, PastVote }
import ./orders { StandingOrders }
import ./page { Page }
import ./phrases

fn is_in_force(vote: PastVote) -> Bool {
  vote.question.motion.effect.value is :resolve and vote.is_carried and not vote.is_annulled
}

pub fn list(standing: StandingOrders, past: Journal) -> Text {
  var page = Page()
  page.heading("{standing.chamber}: resolutions in force")
  if not past.votes.any(vote => is_in_force(vote)) { page.line("None.") }
  for vote in past.votes {
    if not is_in_force(vote) { continue }
    page.line("Motion {phrases.label(vote.question)}, adopted {vote.date}:")
    page.wording(phrases.question(vote.question))
  }

  page.text
}
