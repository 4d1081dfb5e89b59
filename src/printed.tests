// Reads back what's printed on a page, as the clerk would read it out.
import ./page { Page }

const wording_margin = "      "

// Each wording that's set out by itself, with its lines run together.
pub fn wordings(page: Page) -> List<Text> {
  page.text.lines()
    .chunks_by(line => line.starts_with(wording_margin))
    .filter(lines => lines[0].starts_with(wording_margin))
    .map(lines => lines.map(line => line.trim_prefix(wording_margin)).join(" "))
}

// A citation, and the text that leads up to it.
pub data CitedText { text: Text, cites: List<Text> }

pub fn rulings(page: Page) -> List<CitedText> {
  prose = page.text.lines()
    .filter(line => not line.starts_with(wording_margin))
    .map(line => line.trim())
    .join(" ")
  prose.split(']').filter_map(part => {
    (text, citation) = part.cut('[')
    numbers = try (try citation).cut(' ').1
    CitedText { text, cites: numbers.split(',').map(number => copy number.trim()) }
  })
}

pub fn motions_in_order(page: Page) -> Set<Text> {
  listed = page.text.cut_text("Motions now in order:").1 else return Set()
  Set.of(listed.cut('.').0.split(',').map(name => copy name.trim()).filter(name => name != "none"))
}
