// A plain model of the week, which takes real rounds and looks at one hour at a time. It reads the
// entries, and calls none of the code that it checks.
import ./blocks { Block, PitchId, VendorId }
import ./hours { Day, Span }
import ./office { Office }
import ./standing { Share }

// The lowest score fared worst. The averages are in 60ths of an hour.
fn score(vendor: VendorId, entered: Office) -> (Int, Int) {
  var weeks = 0, busy = 0, missed = 0
  for at, past in entered.history {
    if entered.history.size - at > 4 { continue }
    for share in past.shares.filter(it => it.vendor == vendor) {
      weeks += 1
      busy += share.busy
      missed += share.missed
    }
  }

  if weeks == 0 { return (0, 0) }
  (60 * busy / weeks, -60 * missed / weeks)
}

fn fared_worse(a: VendorId, b: VendorId, entered: Office) -> Bool {
  if score(a, entered) != score(b, entered) { return score(a, entered) < score(b, entered) }

  every_share = entered.history.flat_map(past => past.shares)
  var a_weeks = every_share.filter(it => it.vendor == a)
  var b_weeks = every_share.filter(it => it.vendor == b)
  (our_earliest, their_earliest) = (copy a_weeks.first(), copy b_weeks.first())
  while not a_weeks.is_empty() or not b_weeks.is_empty() {
    (ours, theirs) = (a_weeks.pop() else our_earliest, b_weeks.pop() else their_earliest)
    more_missed = (ours?.missed else 0) - (theirs?.missed else 0)
    more_busy = (ours?.busy else 0) - (theirs?.busy else 0)
    if more_missed != 0 { return more_missed > 0 }
    if more_busy != 0 { return more_busy < 0 }
  }

  false
}

pub fn line_up(entered: Office) -> List<VendorId> {
  var line = List<VendorId>()
  for vendor in entered.vendors {
    line.insert(line.count(it => not fared_worse(vendor.id, it, entered)), vendor.id)
  }

  line
}

// `heard` has each request with its round, in the order that they came up.
pub data Meeting { board: List<Block>, heard: List<(Int, Block)> }

pub fn go_round_the_room(entered: Office) -> Meeting {
  var board = held_hours(entered)
  line = line_up(entered)
  var lists = line.map(vendor => still_asking(entered).filter(it => it.vendor == vendor))
  var heard = List<(Int, Block)>(), round = 0
  while lists.any(list => not list.is_empty()) {
    round += 1
    for at, vendor in line {
      // A vendor sits out one round for each contested block that's fixed.
      won = entered.ground.fixed.count(it => it.block.vendor == vendor and it.is_contested)
      if round <= won { continue }

      edit list = lists[at]
      while not list.is_empty() {
        request = list.remove(0)
        heard.push((round, request))
        award = best_run(request, board, entered) else continue
        board.push(award)
        if not rivals(award, entered).is_empty() { break }
      }
    }
  }

  Meeting { board, heard }
}

fn is_here(vendor: VendorId, entered: Office) -> Bool { not entered.ground.away.has(vendor) }

fn held_hours(entered: Office) -> List<Block> {
  regulars = entered.ground.regulars.filter(it => not it.is_released).map(it => it.block)
  regulars.filter(it => is_here(it.vendor, entered)) + entered.ground.fixed.map(it => it.block)
}

fn still_asking(entered: Office) -> List<Block> {
  answered =
    entered.ground.fixed.map(it => it.block.id) + entered.ground.handed_back.map(it => it.id)
  entered.requests.filter(it => not answered.has(it.id) and is_here(it.vendor, entered))
}

// Regular hours alone would refuse this request.
pub fn is_hopeless(request: Block, entered: Office) -> Bool {
  best_run(request, held_hours(entered), entered) is none
}

pub fn was_asked_for_by_another(award: Block, entered: Office) -> Bool {
  best_run(award, entered.requests.filter(it => it.vendor != award.vendor), entered) != award
}

// Returns the other vendors' requests that could have had an hour which this award shuts out.
pub fn rivals(award: Block, entered: Office) -> List<Block> {
  others = still_asking(entered).filter(it => it.vendor != award.vendor)
  others.filter(it => best_run(award, open_runs(it, entered), entered) != award)
}

// Takes the best run that the regulars leave, and then the next best, until none is worth having.
fn open_runs(request: Block, entered: Office) -> List<Block> {
  var runs = List<Block>()
  while best_run(request, held_hours(entered) + runs, entered) is some(run) { runs.push(run) }
  runs
}

fn hours_of(block: Block) -> List<(Day, Int)> {
  List.filled_by(block.span.to - block.span.from, at => (block.span.day, block.span.from + at))
}

fn hours_handed_back(vendor: VendorId, entered: Office) -> List<(Day, Int)> {
  entered.ground.handed_back.filter(it => it.vendor == vendor).flat_map(hours_of)
}

fn best_run(request: Block, board: [Block], entered: Office) -> Block? {
  Span { day, from, to } = request.span
  var best = (0, 0), start: Int = from
  for hour in from..to {
    on_now = board.filter(it => hours_of(it).has((day, hour)))
    is_taken =
      on_now.any(it => it.vendor == request.vendor or is_near(it.pitch, request.pitch, entered))
    if is_taken or hours_handed_back(request.vendor, entered).has((day, hour)) {
      start = hour + 1
    } else if hour + 1 - start > best.1 - best.0 {
      best = (start, hour + 1)
    }
  }

  if best.1 - best.0 < min(entered.useful_length, to - from) { return none }
  Block { ..request, span: Span { day, from: best.0, to: best.1 } }
}

fn is_near(a: PitchId, b: PitchId, entered: Office) -> Bool {
  a == b or entered.ground.close.any(pair => pair == (a, b) or pair == (b, a))
}

// Returns what closing the week should record.
pub fn shares(entered: Office, board: [Block]) -> List<Share> {
  var found = List<Share>()
  for vendor in entered.vendors.filter(it => is_here(it.id, entered)) {
    given = board.filter(it => it.vendor == vendor.id)
    excused = hours_handed_back(vendor.id, entered)
    asked = entered.requests
      .filter(it => it.vendor == vendor.id)
      .flat_map(hours_of)
      .filter(hour => not excused.has(hour))
    if given.is_empty() and asked.is_empty() { continue }

    worked = given.flat_map(hours_of)
    missed = Set.of(asked.filter(hour => not worked.has(hour))).size
    busy = entered.pitches.sum(pitch => {
      given.filter(it => it.pitch == pitch.id).flat_map(hours_of).count(it => pitch.busy.has(it))
    })

    found.push(Share { vendor: vendor.id, hours: worked.size, busy, missed })
  }

  found
}
