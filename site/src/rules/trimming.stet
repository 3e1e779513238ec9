// Cuts a request down to what's still free.
import ./blocks { Block }
import ./hours { Length, Span }

pub spec fn is_within(part: Span, whole: Span) -> Bool {
  part.day == whole.day and whole.from <= part.from and part.to <= whole.to
}

// Someone who asks for a short block finds it useful, so the minimum is only for trimmed ones.
pub spec fn is_worth_having(part: Span, wanted: Span, useful: Length) -> Bool {
  is_within(part, wanted) and (part == wanted or part.to - part.from >= useful)
}

pub spec fn is_no_worse(given: Span, other: Span) -> Bool {
  lead = (given.to - given.from) - (other.to - other.from)
  lead > 0 or (lead == 0 and given.from <= other.from)
}

// Returns the longest stretch of `wanted` that nothing is in the way of, or the earliest of
// several. It's none if no stretch is worth having.
pub fn longest_free(wanted: Span, in_the_way: [Block], useful: Length) -> Span? {
  claim if result is some(best) {
    is_worth_having(best, wanted, useful) and is_free(best, in_the_way)
  }

  claim every part: Span {
    if is_worth_having(part, wanted, useful) and is_free(part, in_the_way) {
      result is some(best) and is_no_worse(best, part)
    }
  }

  shortest = min(useful, wanted.length())
  for length in reverse shortest..=wanted.length() {
    for from in wanted.from..=wanted.to - length {
      stretch = Span { day: wanted.day, from, to: from + length }
      if is_free(stretch, in_the_way) { return stretch }
    }
  }

  none
}

// Whether `hours` overlaps any free stretch of `wanted` that's worth having, even if it isn't the
// longest.
pub fn could_give_some_of(hours: Span, wanted: Span, in_the_way: [Block], useful: Length) -> Bool {
  claim result == any part: Span {
    is_worth_having(part, wanted, useful) and is_free(part, in_the_way) and part.overlaps(hours)
  }

  for length in min(useful, wanted.length())..=wanted.length() {
    for from in wanted.from..=wanted.to - length {
      stretch = Span { day: wanted.day, from, to: from + length }
      if stretch.overlaps(hours) and is_free(stretch, in_the_way) { return true }
    }
  }

  false
}

pub fn is_free(span: Span, in_the_way: [Block]) -> Bool {
  claim result == every block in in_the_way {
    block.span.day != span.day or block.span.to <= span.from or span.to <= block.span.from
  }

  in_the_way.all(block => not block.span.overlaps(span))
}
