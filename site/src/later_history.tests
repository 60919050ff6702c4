// What later became of a case is part of its full citation, and is no source.
import ./chapters { indexed, printed, traced, without }

const brown = "Brown v. Texas, 500 U.S. 901, 902 (1991)."
const denied = ", cert. denied, 500 U.S. 901 (1991)"

fn doe(pin: Str) -> Text { "Doe v. Roe, 910 F.2d 200{pin} (9th Cir. 1990)" }

test "a denial of certiorari doesn't take the name of another case on its page" {
  notes: List<Text> = [brown, "{doe(", 204")}{denied}.", "Id. at 205."]
  chapter = traced(notes)
  expect printed(chapter) == notes
  expect indexed(chapter) == ["Brown v. Texas, 500 U.S. 901 (1991): 1", "{doe("")}{denied}: 2, 3"]
  expect printed(without(chapter, 2))[1] == "{doe(", 205")}{denied}."
}
