const whole_ending =
  " (1990) (No. 5), https://a.org [https://perma.cc/A-1] [hereinafter Spies], www.b.org"

test "each cut of an ending leaves what the table at the top says" {
  source = Source { kind: :other, title: "Spies", ending: whole_ending }
  expect date(source) == " (1990) (No. 5"
  expect before_brackets(source) == " (1990) (No. 5), https://a.org"
  expect bare(source).ending == " (1990) (No. 5), https://a.org, www.b.org"
  expect has_more_than_links(source)
  expect not has_more_than_links(Source { ..source, ending: " [https://perma.cc/A-1]" })
}
