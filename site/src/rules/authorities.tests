import ../parse/manuscript { read_manuscript }
import ../parse/tracing { trace }
import ../tests/helpers/chapters { indexed }

test "a page counts for its shorthand, and not for its queries" {
  text = """
    [page 1]
    1. Katz v. Ohio, 1 U.S. 2 (1967); id. at 3.
    [page 2]
    2. Id.
    3. Katz, 1 U.S. at 4; Abel v. Ohio, 5 U.S. 6 (1960).
    [page 3]
    4. Id.
    """
  expect indexed(trace(read_manuscript(text)))
    == ["Abel v. Ohio, 5 U.S. 6 (1960): 2", "Katz v. Ohio, 1 U.S. 2 (1967): 1, 2"]
}

test "authorities are filed by kind, and then by surname or by number" {
  text = """
    1. Al Zed, First (1990); Zoe Abel & Al Zed, Second (1991); 18 U.S.C. § 10; 5 U.S.C. § 552.
    2. 18 U.S.C. § 9; U.S. Const. amend. IX; U.S. Const. amend. V; U.S. Const. art. III.
    """
  expect indexed(trace(read_manuscript(text))) == [
    "U.S. Const. art. III: 1",
    "U.S. Const. amend. V: 1",
    "U.S. Const. amend. IX: 1",
    "5 U.S.C. § 552: 1",
    "18 U.S.C. § 9: 1",
    "18 U.S.C. § 10: 1",
    "Zoe Abel & Al Zed, Second (1991): 1",
    "Al Zed, First (1990): 1",
  ]
}
