// Reads the pages back as a person would, by where each letter is among the rules. Lengths are in
// micrometers.
import html

// `x` and `y` are the top left corner of the letter's box.
pub data Letter { text: Text, class: Text, x: Int, y: Int, font: Int }
pub data Label { text: Text, class: Text, x: Int, y: Int, width: Int, font: Int }
pub data Line { x: Int, y: Int, length: Int }

pub data Page {
  width: Int,
  height: Int,
  letters: List<Letter> = [],
  labels: List<Label> = [],
  across: List<Line> = [],
  down: List<Line> = [],
}

fn length_of(tag: html.Tag, property: Str) -> Int {
  style = tag.get("style") else panic("it has no style")
  value = style.split(';').filter_map(part => part.strip_prefix("{property}:")).first()
    else panic("it has no {property}")
  mm = value.strip_suffix("mm")?.to_float() else panic("{value} isn't in millimeters")
  (mm * 1000.0).round().to_int() else panic("it isn't finite")
}

fn Page.add_rules(edit self, path: Str) {
  for stroke in path.split('M').list()[1..] {
    [x, y, length] = stroke.split_in(ascii_set(" hv")).filter_map(number => number.to_int())
      else panic("{stroke} isn't one straight line")
    if stroke.has('h') {
      @across.push(Line { x, y, length })
    } else {
      @down.push(Line { x, y, length })
    }
  }
}

// Also expects no element but the few that the pages are made of, and no text outside them.
pub fn read_pages(source: Str) -> List<Page> {
  var pages = List<Page>(), font = 0, open = ""
  for token in html.tokens(source) {
    if token is :start(tag) and tag.name == "section" {
      pages.push(Page { width: length_of(tag, "width"), height: length_of(tag, "height") })
      continue
    }

    edit page = pages.last() else {
      if token is :start(tag) { expect tag.name is "html" | "meta" | "title" | "style" }
      continue
    }

    match token {
      :start(tag) => {
        open = tag.name
        class = tag.get("class") else ""
        if open == "div" {
          font = length_of(tag, "font-size")
        } else if open == "span" {
          (x, y) = (length_of(tag, "left"), length_of(tag, "top"))
          page.letters.push(Letter { text: "", class, x, y, font })
        } else if open == "p" {
          (x, y, width) = (length_of(tag, "left"), length_of(tag, "top"), length_of(tag, "width"))
          page.labels.push(Label {
            text: "",
            class,
            x,
            y,
            width,
            font: length_of(tag, "font-size"),
          })
        } else if open == "path" {
          page.add_rules(tag.get("d") else "")
        } else {
          expect tag.get("viewbox") == "0 0 {page.width} {page.height}"
        }
      }
      :text(text) if open == "span" => page.letters[page.letters.size - 1].text.add(text)
      :text(text) if open == "p" => page.labels[page.labels.size - 1].text.add(text)
      :text(text) => expect text.trim().is_empty()
      :end(_) => open = ""
      :comment(text) => panic("{text} is taken as a comment")
    }
  }

  pages
}

pub fn Page.texts(self) -> List<Text> { @labels.map(label => label.text) }

pub fn Page.side(self) -> Int {
  @across.map(line => line.length).min() else panic("it has no rules")
}

// What's in a square, and the upper and the lower letter beside it.
pub data Cell { letter: Text = "", upper: Text = "", lower: Text = "" }

// Returns the columns from the right, each with its squares and then the two places below the grid.
// Also expects every square to be ruled on all sides, and every letter to be in one or beside one.
pub fn Page.cells(self) -> List<List<Cell>> {
  side = @side()
  (top, depth) = (@down[0].y, @down[0].length)
  lefts = Set.of(@across.filter(line => line.length == side).map(line => line.x))
    .keys()
    .sorted_by(x => -x)
  expect depth % side == 0
  for index, x in lefts {
    expect x == lefts[0] - index * (side + side / 2)
    for at in [x, x + side, x + side + side / 2] {
      expect @down.has(Line { x: at, y: top, length: depth })
    }

    for y in top..=top + depth by side {
      expect @across.any(line => line.y == y and line.x <= x and x + side <= line.x + line.length)
    }
  }

  var columns = lefts.map(_ => List.filled(depth / side + 2, Cell {}))
  for letter in @letters {
    column = lefts.find_where(x => letter.x == x or letter.x == x + side) else panic("it's astray")
    edit cell = columns[column][(letter.y - top) / side]
    (right, below) = (letter.x - lefts[column], (letter.y - top) % side)
    expect letter.y >= top and (below == 0 or (right == side and below == side / 2))
    expect letter.font == (if right == 0 { side } else { side / 2 }) * 4 / 5
    edit place = if right == 0 { cell.letter } else if below == 0 { cell.upper } else { cell.lower }
    expect place.is_empty()
    place = letter.text
  }

  columns
}

// Returns each column with / between its squares, and each guide in brackets after its letter. In
// 漢(かん)/字(じ)//。, the third square is blank.
pub fn Page.columns(self) -> List<Text> {
  @cells().map(column => {
    squares = column.map(cell => if cell.upper + cell.lower == "" {
      cell.letter
    } else {
      "{cell.letter}({cell.upper}{cell.lower})"
    })

    last = squares.find_last_where(square => square != "") else return ""
    squares[..=last].join("/")
  })
}

// The side of the letter's box, to within the rounding of its font's size.
pub fn Letter.side(self) -> Int { @font * 5 / 4 }

// Reads a page that has no rules, down each column from the right. A lane counts as a column.
pub fn Page.strips(self) -> List<Text> {
  in_order = @letters.sorted_by(letter => (-letter.x, letter.y))
  in_order.chunks_by(letter => letter.x).map(strip => strip.map(letter => letter.text).join(""))
}
