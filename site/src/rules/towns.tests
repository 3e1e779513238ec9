// Generated offices, and the edits that can follow once their cards are issued.
import ./blocks { Block }
import ./edits
import ./going_away
import ./hours { Day, Length, closing, opening }
import ./issuing
import ./office { Office }
import ./offices { ann, block, bob, cal, first_monday, market, small_office, span, station, steps }
import ./roster
import ./standing { PastWeek, Share }

pub type OneOfThree = Int where 0 <= it < 3
pub data Drawn { vendor: OneOfThree, pitch: OneOfThree, start: Length, length: Length }

pub fn Drawn.to_block(self, id: Int, day: Day = :monday) -> Block {
  from = opening + @start - 1
  block(
    id,
    [ann, bob, cal][@vendor],
    [station, steps, market][@pitch],
    span(from, min(closing, from + (@length + 1) / 2), day: day),
  )
}

// There are three days and three sizes of total, so that blocks still meet and vendors still tie.
pub data Dated { drawn: Drawn, day: OneOfThree }
pub data Fared { busy: OneOfThree, missed: OneOfThree }
pub type Mark = far | close | close_backward
pub type PastWeeks = List<[Fared?; 3]> where it.size <= 6

pub data Town {
  marks: [Mark; 3],
  busy: [Dated; 6],
  regulars: [(Dated, Bool); 5],
  requests: [Dated?; 16],
  past: PastWeeks,
  useful: OneOfThree,
  away: OneOfThree?,
}

fn Dated.to_block(self, id: Int) -> Block {
  @drawn.to_block(id, day: [Day.monday, :tuesday, :sunday][@day])
}

pub fn Town.to_office(self) -> Office {
  var entered = Office { ..small_office(), useful_length: @useful + 1, next_id: 40 }
  for at, (a, b) in [(station, steps), (steps, market), (station, market)] {
    (pitch, other) = if @marks[at] == :close_backward { (b, a) } else { (a, b) }
    kept = entered.neighbours(pitch).map(it => it.id).filter(id => id != other)
    entered.ground.set_neighbours(pitch, if @marks[at] == :far { kept } else { kept + [other] })
  }

  for drawn in @busy.map(it => it.to_block(0)) {
    edits.set_busy(edit entered, drawn.pitch, drawn.span, true)
  }

  for at, (dated, is_released) in @regulars {
    regular = dated.to_block(10 + at)
    entered.ground.add(regular) catch _ { continue }
    entered.ground.set_released(regular.id, is_released)
  }

  for at, slot in @requests {
    if slot is some(dated) { entered.requests.push(dated.to_block(20 + at)) }
  }

  for at, rows in @past { entered.history.push(past_week(rows, @past.size - at)) }
  if @away is some(at) { going_away.go_away(edit entered, entered.vendors[at].id) }
  entered
}

fn past_week(rows: [Fared?], weeks_ago: Int) -> PastWeek {
  var shares = List<Share>()
  for at, vendor in [ann, bob, cal] {
    if rows[at] is some(row) {
      shares.push(Share { vendor, hours: 4, busy: row.busy, missed: row.missed })
    }
  }

  monday = first_monday.plus_days(-7 * weeks_ago) else panic("it's only a few weeks back")
  PastWeek { monday, shares }
}

// What can happen once the cards are issued. A number picks one of the blocks that there are.
pub type LateEdit =
  | ask(Dated)
  | withdraw(u8)
  | move_request(u8, Dated)
  | add_regular(Dated)
  | move_regular(u8, Dated)
  | toggle_release(u8)
  | mark_close(OneOfThree, OneOfThree)
  | set_useful(OneOfThree)
  | hand_back(u8)
  | cancel_hand_back(u8)
  | go_away(OneOfThree)
  | come_back(u8)
  | issue_again
  | settle_afresh

// An edit that's refused changes nothing, as on the page.
pub fn LateEdit.attempt(self, edit entered: Office) {
  before = copy entered
  @apply(edit entered) catch _ { entered = before }
}

fn LateEdit.apply(self, edit entered: Office) {
  match self {
    :ask(dated) => add_drawn(edit entered, :request, dated.to_block(0))
    :withdraw(at) => edits.remove_block(edit entered, one_of(entered.requests, at)?.id else return)
    :move_request(at, dated) => {
      move_to(edit entered, :request, one_of(entered.requests, at) else return, dated)
    }
    :add_regular(dated) => add_drawn(edit entered, :regular, dated.to_block(0))
    :move_regular(at, dated) => {
      move_to(edit entered, :regular, one_of(entered.ground.regulars, at)?.block else return, dated)
    }
    :toggle_release(at) => {
      regular = one_of(entered.ground.regulars, at) else return
      edits.set_released(edit entered, regular.block.id, not regular.is_released)
    }
    :mark_close(a, b) => {
      var details = roster.details_of(entered.pitches[a], entered)
      details.neighbours = if a == b { [] } else { [entered.pitches[b].id] }
      roster.save_pitch(edit entered, details)
    }
    :set_useful(length) => entered.useful_length = length + 1
    :hand_back(at) =>
      entered.ground.hand_back(one_of(entered.ground.fixed, at)?.block.id else return)
    :cancel_hand_back(at) => {
      entered.ground.cancel_hand_back(one_of(entered.ground.handed_back, at)?.id else return)
    }
    :go_away(at) => going_away.go_away(edit entered, entered.vendors[at].id)
    :come_back(at) =>
      going_away.come_back(edit entered, one_of(entered.ground.away.keys(), at) else return)
    :issue_again => issuing.issue_cards(edit entered)
    :settle_afresh => issuing.settle_afresh(edit entered)
  }
}

fn one_of<T: Copy>(items: [T], number: u8) -> T? { items.get(Int(number) % max(items.size, 1)) }

fn add_drawn(edit entered: Office, kind: edits.Kind, drawn: Block) {
  edits.add_block(edit entered, kind, drawn.vendor, drawn.pitch, drawn.span)
}

fn move_to(edit entered: Office, kind: edits.Kind, moved: Block, dated: Dated) {
  drawn = dated.to_block(0)
  edits.put_block(edit entered, kind, Block { ..moved, pitch: drawn.pitch, span: drawn.span })
}
