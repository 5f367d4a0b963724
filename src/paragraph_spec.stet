// Where guides belong after an edit, in terms that share no code with the paragraph module.
import ./paragraph { Paragraph }

// A guide, with numbers that can't overflow.
pub spec data Span { start: Int, end: Int, reading: [u8] }

pub spec fn spans_of(source: Paragraph) -> [Span] {
  source.guides.map(guide => Span {
    start: guide.start,
    end: guide.end,
    reading: guide.reading.bytes,
  })
}

// The guides, once their words have moved by this many characters.
pub spec fn moved(spans: [Span], by: Int) -> [Span] {
  spans.map(span => Span { ..span, start: span.start + by, end: span.end + by })
}

// The guides of the words that are wholly in `from..to`.
pub spec fn inside(spans: [Span], from: Int, to: Int) -> [Span] {
  spans.filter(span => from <= span.start and span.end <= to)
}

// The guides of the words that begin before `at`, each beside the part that's before it.
pub spec fn cut_at(spans: [Span], at: Int) -> [Span] {
  spans.filter(span => span.start < at).map(span => Span { ..span, end: min(span.end, at) })
}

// The same for `from`, but a word that goes on past `to` keeps its end, which has moved by `by`.
pub spec fn stretched(spans: [Span], from: Int, to: Int, by: Int) -> [Span] {
  spans.filter(span => span.start < from).map(span => Span {
    ..span,
    end: if to < span.end { span.end + by } else { min(span.end, from) },
  })
}

// The guides of the other words that go on past `to`, each beside the part that's past it.
pub spec fn left_after(spans: [Span], from: Int, to: Int, by: Int) -> [Span] {
  spans
    .filter(span => from <= span.start and to < span.end)
    .map(span => Span { ..span, start: max(span.start, to) + by, end: span.end + by })
}
