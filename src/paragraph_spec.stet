// Where guides belong after an edit, in terms that share no code with the paragraph module.
import ./paragraph { Paragraph }

// A guide, with numbers that can't overflow.
pub spec data Span { start: Int, end: Int, reading: [u8] }

pub spec fn spans_of(source: Paragraph) -> [Span] {
  source.guides.map(guide => Span {
    start: guide.start,
    end: guide.end,
    reading: guide.reading.bytes,
  })
}

// The guides, once their words have moved by this many characters.
pub spec fn moved(spans: [Span], by: Int) -> [Span] {
  spans.map(span => Span { ..span, start: span.start + by, end: span.end + by })
}

// The guides of the words that are wholly in `from..to`.
pub spec fn inside(spans: [Span], from: Int, to: Int) -> [Span] {
  spans.filter(span => from <= span.start and span.end <= to)
}

// The guides of the words that begin before `at`, each beside the part that's before it.
pub spec fn cut_at(spans: [Span], at: Int) -> [Span] {
  spans.filter(span => span.start < at).map(span => Span { ..span, end: min(span.end, at) })
}

// The same for `from`, but a word that goes on past `to` keeps its end, which has moved by `by`.
pub spec fn stretched(spans: [Span], from: Int, to: Int, by: Int) -> [Span] {
  spans.filter(span => span.start < from).map(span => Span {
    ..span,
    end: if to < span.end { span.end + by } else { min(span.end, from) },
  })
}

// The guides of the other words that go on past `to`, each beside the part that's past it.
pub spec fn left_after(spans: [Span], from: Int, to: Int, by: Int) -> [Span] {
  spans
    .filter(span => from <= span.start and to < span.end)
    .map(span => Span { ..span, start: max(span.start, to) + by, end: span.end + by })
}

// Deleting `from..to` and splitting there leaves the guides that were on either side of it.
pub proof fn delete_then_split(spans: [Span], from: Int, to: Int) {
  spec left = stretched(spans, from, to, from - to) + left_after(spans, from, to, from - to)
  claim if from <= to {
    cut_at(left, from) == cut_at(spans, from)
      and left_after(left, from, from, -from) == left_after(spans, from, to, -to)
  }

  if from <= to {
    head = stretched(spans, from, to, from - to)
    tail = left_after(spans, from, to, from - to)
    prove cut_at(head + tail, from) == cut_at(head, from) + cut_at(tail, from)
    prove cut_at(tail, from).size == 0
    prove cut_at(head, from) == cut_at(spans, from)
    prove left_after(head + tail, from, from, -from)
      == left_after(head, from, from, -from) + left_after(tail, from, from, -from)
    prove left_after(head, from, from, -from).size == 0
  }
}

pub proof fn moves_add_up(spans: [Span], from: Int, to: Int, by: Int) {
  claim moved(left_after(spans, from, to, -to), by) == left_after(spans, from, to, by - to)
}
