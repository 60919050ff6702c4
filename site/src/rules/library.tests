import ../chapters { indexed, traced }

test "two editions are two sources, whatever their dates begin with" {
  for opening in ["", "2d ed. ", "Oct. ", "Nov. ", "Nov. 5, ", "Norton ", "No. 5, "] {
    editions = [1990, 1999].map(year => "Al Bo, Jobs Report ({opening}{year})")
    expect indexed(traced(editions.map(it => "{it}."))) == ["{editions[0]}: 1", "{editions[1]}: 2"]
  }
}
