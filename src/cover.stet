// Where the title and the author go on the cover. They're laid out as the text is, but on squares
// that aren't ruled, and that shrink until everything fits.
import ./columns { Column, break_into_columns }
import ./columns_spec { share_out }
import ./marks { Tables }
import ./page_layout { Box, Grid, Orientation, lanes_per_column, lanes_per_square }
import ./paper { Height }
import ./paragraph { Paragraph }
import ./squares { Square }
import ./squares_spec { hold_in_order }

pub const count_font = 5_000
const count_height = 7_500

const widest_title_lane = 7_000
const widest_author_lane = 4_000
const gap = 8_000

// Up to this many squares stay in one column. More wrap, and longer columns are a last resort.
const usual_rows = 20

pub data Block { squares: List<Square>, columns: List<Column>, grid: Grid }

fn depth_of(broken: [Column]) -> Int {
  claim every column in broken { column.depth() <= result }

  broken.map(column => column.depth()).max() else panic("every paragraph has a column")
}

fn Block.width(self) -> Int {
  if @squares.is_empty() { 0 } else { @columns.size * lanes_per_column * @grid.lane }
}

// The block has all of the paragraph, and each of its squares and lanes is inside the box.
spec fn shows_within(block: Block, source: Paragraph, box: Box) -> Bool {
  grid = block.grid
  hold_in_order(block.squares, 0, source.chars.size)
    and share_out(block.squares, block.columns)
    and grid.lane >= 0
    and grid.right <= box.left + box.width
    and (block.squares.size == 0 or grid.right - block.columns.size * 3 * grid.lane >= box.left)
    and grid.top >= box.top
    and every column in block.columns {
      grid.top + column.depth() * 2 * grid.lane <= box.top + box.height
    }
}

// Lays the paragraph out from the top right corner of the box.
fn block_in(box: Box, source: Paragraph, tables: Tables, widest_lane: Int) -> Block {
  require box.width > 0, box.height > 0, widest_lane > 0
  claim shows_within(result, source, box)
  claim result.grid.top == box.top and result.grid.right == box.right()

  filled = squares.fill(source, tables)
  var rows: Height = usual_rows
  loop {
    broken = break_into_columns(filled, source.chars, rows, :push)
    is_narrow = broken.size * lanes_per_column * box.height <= lanes_per_square * rows * box.width
    if not is_narrow and Height.of(rows + 1) is some(more) {
      rows = more
      continue
    }

    lane = page_layout.lane_to_fit(broken.size, max(depth_of(broken), 1), box.width, box.height)
    grid = Grid { right: box.right(), top: box.top, lane: min(lane, widest_lane) }
    return Block { squares: filled, columns: broken, grid }
  }
}

pub data Cover { title: Block, author: Block, count: Box }

// The title starts from the top, and the author ends at the bottom on its left. Together they're in
// the middle of the page, above the count.
pub fn lay_out(
  orientation: Orientation,
  title: Paragraph,
  author: Paragraph,
  tables: Tables,
) -> Cover {
  // Neither is cut off, is within 10 mm of an edge, or runs over the other or the count.
  spec room = Box {
    left: 10_000,
    top: 10_000,
    width: orientation.width - 20_000,
    height: result.count.top - 10_000,
  }

  claim shows_within(result.title, title, room) and shows_within(result.author, author, room)
  claim if title.chars.size > 0 {
    first_grid = result.title.grid
    result.author.grid.right <= first_grid.right - result.title.columns.size * 3 * first_grid.lane
  }

  claim result.count.top + result.count.height <= orientation.height - 10_000

  page = orientation.printable()
  count = Box { ..page, top: page.bottom() - count_height, height: count_height }
  space = Box { ..page, top: page.top + gap, height: page.height - count_height - 2 * gap }
  title_share = (space.width - gap) * 3 / 5
  author_share = space.width - gap - title_share
  var first = block_in(Box { ..space, width: title_share }, title, tables, widest_title_lane)
  var second = block_in(Box { ..space, width: author_share }, author, tables, widest_author_lane)

  between = if first.squares.is_empty() or second.squares.is_empty() { 0 } else { gap }
  first.grid.right = (orientation.width + first.width() + between + second.width()) / 2
  second.grid.right = first.grid.right - first.width() - between
  second.grid.top = space.bottom() - depth_of(second.columns) * second.grid.side()
  Cover { title: first, author: second, count }
}
