// A work with no volume is told from another by its web address.
import ./chapters { indexed, offered, printed, retyped, traced, without }

const post = "Jane Doe (@jdoe), Twitter (Jan. 5, 2020)"
const status = "{post}, https://twitter.com/jdoe/status/"

const two_posts: List<Text> = ["{status}111.", "{status}222.", "Id.", "{post}."]

test "two posts that differ only in their addresses are two sources" {
  chapter = traced(two_posts)
  expect printed(chapter) == two_posts[..3] + ["[query: {post}]."]
  expect indexed(chapter) == ["{status}111: 1", "{status}222: 2, 3"]
  expect offered(chapter) == ["{status}111 or {status}222"]
}

test "an address that's typed over one post's own corrects that post alone" {
  chapter = retyped(traced(two_posts), 2, "{status}333.")
  expect printed(chapter)[..3] == ["{status}111.", "{status}333.", "Id."]
  expect printed(without(chapter, 2))[1] == "{status}333."
}
