// A brief or a transcript is an authority of its own, and isn't its case.
import ./chapters { indexed, printed, traced, without }

const carpenter = "Carpenter v. United States, 585 U.S. 296 (2018)"

test "a brief isn't taken for its case" {
  notes: List<Text> = [
    "Brief for Petitioner at 12, {carpenter} (No. 16-402).",
    "Id. at 14.",
    "Carpenter v. United States, 585 U.S. 296, 311 (2018).",
    "Brief for Petitioner, supra note 1, at 20.",
  ]
  chapter = traced(notes)
  expect printed(chapter) == notes
  expect indexed(chapter)
    == ["{carpenter}: 3", "Brief for Petitioner, {carpenter} (No. 16-402): 1, 2, 4"]
  expect chapter.sources.map(source => source.kind.heading) == ["Other authorities", "Cases"]
  expect printed(without(chapter, 1))
    == ["Brief for Petitioner at 14, {carpenter} (No. 16-402).", notes[2], notes[3]]
}
