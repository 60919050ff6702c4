// A bracketed address after a citation is part of it.
import ./chapters { indexed, printed, traced, without }

const link = "[https://perma.cc/AB12-CD34]"

test "an archive link isn't a second source" {
  liptak =
    "Adam Liptak, Court Rules on Phones, N.Y. Times (June 22, 2018), https://example.org/a1 {link}"
  chapter = traced(["{liptak}.", "Id."])
  expect printed(chapter) == ["{liptak}.", "Id."]
  expect indexed(chapter) == ["{liptak}: 1, 2"]
  expect printed(without(chapter, 1)) == ["{liptak}."]
}
