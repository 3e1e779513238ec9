// Finds the cards that no longer say what they did when they were issued.
import ./blocks { Block, VendorId }
import ./explain
import ./office { CardLine, Office }

// What's only on a vendor's issued card, and what's only on the one that would be printed now.
pub data Reprint { key vendor: VendorId, lost: List<CardLine>, gained: List<CardLine> }

pub fn card_lines(entered: Office, awards: [Block]) -> List<CardLine> {
  awards.map(block => {
    pitch = entered.pitch(block.pitch) else panic("a pitch takes its blocks with it")
    CardLine { block, name: pitch.name, directions: pitch.directions }
  })
}

// Returns the marked cards, in the order of the roster.
pub fn marked(entered: Office, awards: [Block]) -> List<Reprint> {
  issued = entered.issued_cards else return []
  now = card_lines(entered, awards)
  entered.vendors
    .map(vendor => compare(vendor.id, issued, now))
    .filter(it => not it.lost.is_empty() or not it.gained.is_empty())
}

fn compare(vendor: VendorId, issued: [CardLine], now: [CardLine]) -> Reprint {
  was = issued.filter(it => it.block.vendor == vendor)
  has = now.filter(it => it.block.vendor == vendor)
  Reprint {
    vendor,
    lost: was.filter(line => not has.any(it => reads_the_same(it, line))),
    gained: has.filter(line => not was.any(it => reads_the_same(it, line))),
  }
}

// A card doesn't say which request a block came from.
fn reads_the_same(a: CardLine, b: CardLine) -> Bool {
  CardLine { ..a, block: Block { ..a.block, id: b.block.id } } == b
}

// A lost block and a gained one are told as one change if they share an hour of the same pitch.
pub fn Reprint.in_words(self) -> List<Text> {
  var told = List<Text>(), gained = @gained.sorted_by(it => it.block.span.start())
  for was in @lost.sorted_by(it => it.block.span.start()) {
    successor = gained.find_where(
      it => it.block.pitch == was.block.pitch and it.block.span.overlaps(was.block.span)
    )
    told.push(
      if successor is some(at) { changed(was, gained.remove(at)) } else { "Lost {label(was)}." }
    )
  }

  told + gained.map(line => "Gained {label(line)}.")
}

fn changed(was: CardLine, now: CardLine) -> Text {
  var parts = List<Text>()
  if now.block.span != was.block.span { parts.push("the hours are now {now.block.span.times()}") }
  if now.name != was.name { parts.push("the pitch is now called {now.name}") }
  if now.directions != was.directions {
    parts.push(
      if now.directions.is_empty() {
        "the directions have gone"
      } else {
        "the directions are now “{now.directions}”"
      }
    )
  }

  "Changed {label(was)}: {explain.listed(parts)}."
}

fn label(line: CardLine) -> Text { "{line.name}, {line.block.span.label()}" }
