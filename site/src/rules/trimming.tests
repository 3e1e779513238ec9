import ./offices { ann, block, span, station }

fn left_of(wanted: Span, taken: [Span], useful: Length = 2) -> Span? {
  longest_free(wanted, taken.map(it => block(1, ann, station, it)), useful)
}

// A free request is given whole, however short it is.
expect left_of(span(7, 19), []) == span(7, 19)
expect left_of(span(9, 10), [span(8, 9), span(10, 11)]) == span(9, 10)

// The longer side is kept, or the earlier if they're equal.
expect left_of(span(8, 15), [span(10, 12)]) == span(12, 15)
expect left_of(span(8, 14), [span(10, 12)]) == span(8, 10)

// Scraps don't add up to a useful length.
expect left_of(span(8, 12), [span(9, 11)]) is none
expect left_of(span(8, 12), [span(9, 11)], useful: 1) == span(8, 9)
expect left_of(span(8, 12), [span(7, 13)], useful: 1) is none
