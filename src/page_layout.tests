import ./paper { Rule }

test "squares are as large as fits, up to 12 mm, on whichever page gives the larger" {
  (height, width, orientation, side) = each(
    (5, 2, Orientation.landscape, 12_000),
    (20, 20, Orientation.landscape, 8_158),
    (40, 10, Orientation.portrait, 6_344),
    (3, 99, Orientation.landscape, 1_858),
    (99, 99, Orientation.landscape, 1_776),
  )
  layout = sheet_layout(Paper { height, width })
  expect layout.orientation == orientation and layout.grid.side() == side
}

test "on every grid, the first guide and the last square or hanging mark are 10 mm from the edges" {
  rule = each(Rule.all)
  for height in 3..=99 {
    for width in 1..=99 {
      layout = sheet_layout(Paper { height, width, rule })
      first = layout.grid.beside(0, 0, 0)
      last = layout.grid.square(width - 1, if rule is :hang { height + 1 } else { height - 1 })
      expect first.top >= 10_000 and first.right() <= layout.orientation.width - 10_000
      expect last.left >= 10_000 and last.bottom() <= layout.orientation.height - 10_000
    }
  }
}
