import ./splitting { split }
import ./words { join }

test "the marks beside one that's put back may keep their spacing too" {
  wording = split("so....'yes'")
  expect join(in_place_of(wording[..6], split("now....'")) + wording[6..]) == "now....'yes'"
}
