// Finds the cards that no longer say what they did when they were issued.
import ./blocks { Block, VendorId }
import ./office { CardLine, Office }
import ./wording

// What's only on a vendor's issued card, and what's only on the one that would be printed now.
pub data Reprint { key vendor: VendorId, lost: List<CardLine>, gained: List<CardLine> }

pub fn card_lines(entered: Office, awards: [Block]) -> List<CardLine> {
  claim result.size == awards.size
    and every at, block in awards { describes(result[at], block, entered) }

  awards.map(block => {
    pitch = entered.pitch(block.pitch) else panic("a pitch takes its blocks with it")
    CardLine { block, name: pitch.name, directions: pitch.directions }
  })
}

spec fn describes(line: CardLine, block: Block, entered: Office) -> Bool {
  (line.block.vendor, line.block.pitch, line.block.span) == (block.vendor, block.pitch, block.span)
    and entered.pitches.first_where(it => it.id == block.pitch) is some(pitch)
    and line.name == pitch.name
    and line.directions == pitch.directions
}

// The card sends its vendor to nothing but their blocks, and leaves none out.
pub spec fn is_card_right(
  vendor: VendorId,
  lines: [CardLine],
  entered: Office,
  awards: [Block],
) -> Bool {
  lines.all(line => line.block.vendor != vendor or awards.any(it => describes(line, it, entered)))
    and awards.all(it => it.vendor != vendor or lines.any(line => describes(line, it, entered)))
}

// Returns the marked cards, in the order of the roster.
pub fn marked(entered: Office, awards: [Block]) -> List<Reprint> {
  claim entered.issued_cards is not none or result.is_empty()
  claim if entered.issued_cards is some(lines) {
    result.map(it => it.vendor) == entered.vendors
      .map(it => it.id)
      .filter(id => not is_card_right(id, lines, entered, awards))
  }

  issued = entered.issued_cards else return []
  now = card_lines(entered, awards)
  prove every vendor in entered.vendors {
    compare(vendor.id, issued, now).is_needed() != is_card_right(vendor.id, issued, entered, awards)
  } by {
    comparing_is_right(compare(vendor.id, issued, now), issued, now, entered, awards)
  }

  entered.vendors.map(vendor => compare(vendor.id, issued, now)).filter(it => it.is_needed())
}

fn Reprint.is_needed(self) -> Bool { not @lost.is_empty() or not @gained.is_empty() }

spec fn has_the_differences(reprint: Reprint, issued: [CardLine], now: [CardLine]) -> Bool {
  every line: CardLine {
    is_theirs = line.block.vendor == reprint.vendor
    reprint.lost.has(line)
        == (is_theirs and issued.has(line) and now.all(it => not reads_the_same(it, line)))
      and reprint.gained.has(line)
        == (is_theirs and now.has(line) and issued.all(it => not reads_the_same(it, line)))
  }
}

fn compare(vendor: VendorId, issued: [CardLine], now: [CardLine]) -> Reprint {
  claim result.vendor == vendor
  claim has_the_differences(result, issued, now)

  was = issued.filter(it => it.block.vendor == vendor)
  has = now.filter(it => it.block.vendor == vendor)
  Reprint {
    vendor,
    lost: was.filter(line => not has.any(it => reads_the_same(it, line))),
    gained: has.filter(line => not was.any(it => reads_the_same(it, line))),
  }
}

// A card doesn't say which request a block came from.
fn reads_the_same(a: CardLine, b: CardLine) -> Bool {
  CardLine { ..a, block: Block { ..a.block, id: b.block.id } } == b
}

// A lost block and a gained one are told as one change if they share an hour of the same pitch.
pub fn Reprint.in_words(self) -> List<Text> {
  var told = List<Text>(), gained = @gained.sorted_by(it => it.block.span.start())
  for was in @lost.sorted_by(it => it.block.span.start()) {
    successor = gained.find_where(
      it => it.block.pitch == was.block.pitch and it.block.span.overlaps(was.block.span)
    )
    told.push(
      if successor is some(at) { changed(was, gained.remove(at)) } else { "Lost {label(was)}." }
    )
  }

  told + gained.map(line => "Gained {label(line)}.")
}

fn changed(was: CardLine, now: CardLine) -> Text {
  var parts = List<Text>()
  if now.block.span != was.block.span { parts.push("the hours are now {now.block.span.times()}") }
  if now.name != was.name { parts.push("the pitch is now called {now.name}") }
  if now.directions != was.directions {
    parts.push(
      if now.directions.is_empty() {
        "the directions have gone"
      } else {
        "the directions are now “{now.directions}”"
      }
    )
  }

  "Changed {label(was)}: {wording.listed(parts)}."
}

fn label(line: CardLine) -> Text { "{line.name}, {line.block.span.label()}" }

proof fn comparing_is_right(
  reprint: Reprint,
  issued: [CardLine],
  now: [CardLine],
  entered: Office,
  awards: [Block],
) {
  require has_the_differences(reprint, issued, now)
  require now.size == awards.size
    and every at, block in awards { describes(now[at], block, entered) }
  claim reprint.is_needed() != is_card_right(reprint.vendor, issued, entered, awards)
}
