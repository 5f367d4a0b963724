// Returns each guided word with its reading.
fn Paragraph.words(self) -> List<Text> {
  @guides.map(guide => "{text_of(@chars[guide.start..guide.end])}={guide.reading}")
}

// 今日は東京駅へ
fn sample() -> Paragraph {
  var paragraph = Paragraph {}
  paragraph.add_guided("今日".char_list(), "きょう")
  paragraph.add_plain(['は'])
  paragraph.add_guided("東京駅".char_list(), "とうきょうえき")
  paragraph.add_plain(['へ'])
  paragraph
}

test "text that's put at either end of a word doesn't join it" {
  at = each(0, 2, 3, 6, 7)
  expect sample().replaced(at, at, ['あ', 'い']).words() == sample().words()
}

test "a guide follows an edit inside its word" {
  expect sample().replaced(5, 5, ['都']).words() == ["今日=きょう", "東京都駅=とうきょうえき"]
  expect sample().replaced(4, 5, []).words() == ["今日=きょう", "東駅=とうきょうえき"]
  expect sample().replaced(1, 4, ['あ']).words() == ["今=きょう", "京駅=とうきょうえき"]
}

test "a guide goes when all of its word does" {
  expect sample().replaced(0, 2, ['あ']).words() == ["東京駅=とうきょうえき"]
}

test "a new guide replaces those that it overlaps" {
  added = Guide { start: 2, end: 4, reading: "x" }
  expect sample().with_guide(added).words() == ["今日=きょう", "は東=x"]
  expect sample().without_guides(1, 3).words() == ["東京駅=とうきょうえき"]
}

test "splitting between words and joining again changes nothing" {
  (first, second) = sample().split(each(0, 2, 3, 6, 7))
  expect first.followed_by(second) == sample()
}

test "splitting a word leaves its guide on the first half" {
  (first, second) = sample().split(5)
  expect first.words() == ["今日=きょう", "東京=とうきょうえき"] and second.words() == []
}
