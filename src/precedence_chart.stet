// The table of motions that a clerk keeps at her elbow, highest rank first.
import unicode
import ./orders { StandingOrders }

pub fn chart(standing: StandingOrders) -> Text {
  var rows: List<List<Text>> = [
    ["Rank", "Motion", "Seconder", "Debate", "Carried by", "Applies to"],
  ]
  for motion in standing.motions.values().sorted_by(each => -each.rank.value) {
    rows.push([
      "{motion.rank.value}",
      motion.name,
      yes_or_no(motion.needs_seconder is not none),
      yes_or_no(motion.bars_debate is none),
      motion.threshold.value.text(),
      if motion.applies_to is some(names) { names.value.join(", ") } else { "-" },
    ])
  }

  quorum = if standing.quorum is some(needed) { "a quorum of {needed.value}" } else { "no quorum" }
  "{standing.chamber}: {standing.seats.with_noun("seat", "seats")}, {quorum}\n\n"
    + unicode.format_table(rows, [:right, :left, :left, :left, :left, :left])
}

fn yes_or_no(answer: Bool) -> Text {
  if answer { "yes" } else { "no" }
}
