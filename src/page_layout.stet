// Where things go on an A4 page. Every length is in micrometers, from the top left corner.
import ./paper { Paper, max_hanging }

pub table Orientation | width: Int | height: Int {
  landscape           | 297_000    | 210_000
  portrait            | 210_000    | 297_000
}

// This is 10 mm, and a little for the thickness of a rule and for a browser's rounding.
pub const margin = 10_500

pub const heading_height = 8_000
pub const heading_font = 3_500
const grid_top = margin + heading_height + 1_500

const largest_square = 12_000

pub data Box { left: Int, top: Int, width: Int, height: Int }

pub fn Box.right(self) -> Int { @left + @width }
pub fn Box.bottom(self) -> Int { @top + @height }

// The part of the page that may be printed on.
pub fn Orientation.printable(self) -> Box {
  Box { left: margin, top: margin, width: @width - 2 * margin, height: @height - 2 * margin }
}

// Columns of squares, which are numbered from the top right. Each has a lane on its right. A square
// is two lanes wide, and a guide's letter is one.
pub data Grid { right: Int, top: Int, lane: Int }

pub const lanes_per_square = 2
pub const lanes_per_column = lanes_per_square + 1

pub fn Grid.side(self) -> Int { lanes_per_square * @lane }

pub fn Grid.square(self, column: Int, row: Int) -> Box {
  left = @right - (column + 1) * lanes_per_column * @lane
  Box { left, top: @top + row * @side(), width: @side(), height: @side() }
}

// Returns the place of the first or the second letter of a guide, beside this square.
pub fn Grid.beside(self, column: Int, row: Int, slot: Int) -> Box {
  square = @square(column, row)
  Box { left: square.right(), top: square.top + slot * @lane, width: @lane, height: @lane }
}

// Returns the widest lane with which this many columns and rows fit a space.
pub fn lane_to_fit(columns: Int, rows: Int, width: Int, height: Int) -> Int {
  min(width / (columns * lanes_per_column), height / (rows * lanes_per_square))
}

pub data SheetLayout { orientation: Orientation, grid: Grid }

// Every square and lane of the paper is 10 mm from the edges and below the heading, and so is any
// mark that hangs.
spec fn stays_on_page(layout: SheetLayout, on: Paper) -> Bool {
  rows = on.height + (if on.rule is :hang { 2 } else { 0 })
  grid = layout.grid
  grid.right - on.width * 3 * grid.lane >= 10_000
    and grid.right <= layout.orientation.width - 10_000
    and grid.top > margin + heading_height
    and grid.top + rows * 2 * grid.lane <= layout.orientation.height - 10_000
}

// Whether there's room below the heading for the paper, with lanes this wide.
spec fn has_room(orientation: Orientation, on: Paper, lane: Int) -> Bool {
  rows = on.height + (if on.rule is :hang { 2 } else { 0 })
  2 * lane <= 12_000
    and on.width * 3 * lane <= orientation.width - 21_000
    and rows * 2 * lane <= orientation.height - 30_500
}

fn widest_lane(orientation: Orientation, on: Paper) -> Int {
  claim has_room(orientation, on, result) and not has_room(orientation, on, result + 1)

  space = orientation.printable()
  rows = if on.rule is :hang { on.height + max_hanging } else { on.height }
  fitting = lane_to_fit(on.width, rows, space.width, space.bottom() - grid_top)
  min(fitting, largest_square / lanes_per_square)
}

pub fn sheet_layout(on: Paper) -> SheetLayout {
  claim stays_on_page(result, on) and 1_500 <= result.grid.side() <= 12_000

  // No larger square fits either way, and the page is only portrait if landscape has no room.
  claim every other: Orientation { not has_room(other, on, result.grid.lane + 1) }
  claim (result.orientation is :landscape) == has_room(:landscape, on, result.grid.lane)

  orientation: Orientation = if widest_lane(:portrait, on) > widest_lane(:landscape, on) {
    :portrait
  } else {
    :landscape
  }

  lane = widest_lane(orientation, on)
  right = (orientation.width + on.width * lanes_per_column * lane) / 2
  SheetLayout { orientation, grid: Grid { right, top: grid_top, lane } }
}

// The heading is as wide as the grid, or as a portrait page if the grid is narrower.
fn SheetLayout.heading_box(self) -> Box {
  width = max(2 * @grid.right - @orientation.width, Orientation.portrait.printable().width)
  Box { left: (@orientation.width - width) / 2, top: margin, width, height: heading_height }
}

// The right end of the heading, with room for the number of the last sheet.
pub fn SheetLayout.number_box(self, sheet_count: Int) -> Box {
  heading = @heading_box()
  width = "{sheet_count} / {sheet_count}".size * heading_font
  Box { ..heading, left: heading.right() - width, width }
}

// The rest of the heading, for the title and the author.
pub fn SheetLayout.titles_box(self, sheet_count: Int) -> Box {
  heading = @heading_box()
  Box { ..heading, width: heading.width - @number_box(sheet_count).width }
}

// In hundredths of the font's size. The font isn't known, so a character is allowed as much as an
// emoji takes.
const line_height = 125
const widest_character = 130

// Returns the largest font for a heading with which this many characters can wrap inside the box.
pub fn font_to_fit(characters: Int, box: Box) -> Int {
  require characters > 0

  var best = 0, lines = 1
  loop {
    by_height = min(box.height * 100 / (lines * line_height), heading_font)
    if by_height <= best { return best }
    by_width = box.width * 100 / (characters.ceil_div(lines) * widest_character)
    best = max(best, min(by_height, by_width))
    lines += 1
  }
}
