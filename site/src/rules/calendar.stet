// Moves the board to another week, by closing this one or by setting the date.
import time { Date }
import ./edits { Objection }
import ./ground { Regular }
import ./ids
import ./issuing { end_issue, is_unissued }
import ./office { Office }
import ./standing { PastWeek }
import ./tally
import ./week

// Records how everyone fared, in place of any records of the same week, and opens the next week. A
// release lasts for one week only, and so do an issue and being away.
pub fn close_week(edit entered: Office, keeps_requests: Bool) {
  spec was = old entered
  claim fails == (was.monday.plus_days(7) is none)
  claim if fails { identical(entered, was) }
  claim ids.stay_sound(was, entered)
  claim if succeeds {
    other_weeks = was.history.filter(it => it.monday.monday() != was.monday.monday())
    entered.history.last() is some(closed)
      and entered.history == other_weeks + [closed]
      and tally.is_true_record(closed, was, week.settle(was).awards)
  }

  // A week counts once, whatever records there were before.
  claim if succeeds {
    entered.history.count(it => it.monday.monday() == was.monday.monday()) == 1
  }

  // Nothing is recorded for a vendor who was away.
  claim if succeeds {
    entered.history.last() is some(closed)
      and closed.shares.all(it => not was.ground.away.has(it.vendor))
  }

  claim if succeeds { is_unissued(entered) and entered.ground.away.is_empty() }

  // Every regular has their hours back, and nothing else changes but the date and the requests.
  claim if succeeds {
    entered.ground.regulars == was.ground.regulars.map(it => Regular { ..it, is_released: false })
      and entered.monday == was.monday.plus_days(7)
      and if keeps_requests {
        entered.requests == was.requests
      } else {
        entered.requests.is_empty()
      }
  }

  claim entered.ground.close == was.ground.close
  claim identical(was, Office {
    ..entered,
    monday: was.monday,
    ground: was.ground,
    requests: was.requests,
    history: was.history,
    issued_cards: was.issued_cards,
    kept_reasons: was.kept_reasons,
  })

  next_monday = entered.monday.plus_days(7)
    else fail Objection { message: "The calendar ends here." }
  awards = week.settle(entered).awards
  everyone = entered.vendors.map(vendor => week.share_of(vendor.id, entered, awards))
  shares = everyone.filter(share => share.hours > 0 or share.missed > 0)

  // Those who are left out are just those who took no part.
  prove every share in everyone {
    tally.took_part(share.vendor, entered, awards) == (share.hours > 0 or share.missed > 0)
  } by {
    tally.taking_part_shows(share, entered, awards)
  }

  prove everyone.map(it => it.vendor) == entered.vendors.map(it => it.id)

  // A date that was edited by hand may be any day of its week.
  this_week = entered.monday.monday()
  entered.history.retain(past => past.monday.monday() != this_week)
  entered.history.push(PastWeek { monday: entered.monday, shares })
  entered.monday = next_monday
  end_issue(edit entered)
  entered.ground.end_week()
  if not keeps_requests { entered.requests.clear() }
}

fn would_end_issue(entered: Office, monday: Date) -> Bool {
  entered.is_issued() and monday.monday() != entered.monday.monday()
}

// Sets the date, and forgets the records of that week and of every later one. Leaving an issued
// week ends its issue.
pub fn go_to_week(edit entered: Office, monday: Date) {
  spec was = old entered
  claim entered.monday == monday
  claim entered.history == was.history.filter(it => it.monday < monday)
  claim entered.ground.regulars == was.ground.regulars and entered.ground.close == was.ground.close
  claim identical(entered.ground.away, was.ground.away)
  claim ids.stay_sound(was, entered)

  claim if was.issued_cards is not none and monday.monday() != was.monday.monday() {
    is_unissued(entered)
  } else {
    identical(entered.ground, was.ground)
      and entered.issued_cards == was.issued_cards
      and identical(entered.kept_reasons, was.kept_reasons)
  }

  claim identical(was, Office {
    ..entered,
    monday: was.monday,
    ground: was.ground,
    history: was.history,
    issued_cards: was.issued_cards,
    kept_reasons: was.kept_reasons,
  })

  if would_end_issue(entered, monday) { end_issue(edit entered) }
  entered.monday = monday
  entered.history.retain(past => past.monday < monday)
}

pub type IssueCost = not_issued | kept | ended

// What `go_to_week` would do, for the person to be asked about. `still_away` has the names of those
// who are ticked, since the ticks go with the board.
pub data Costs { weeks_forgotten: Int, issue: IssueCost, still_away: List<Text> }

pub fn Costs.reopens(self) -> Bool { @weeks_forgotten > 0 }

pub fn Costs.is_free(self) -> Bool { not @reopens() and @issue != :ended }

pub fn costs_of_going_to(entered: Office, monday: Date) -> Costs {
  // It's free just when there's no record to forget and no issue to end.
  claim result.is_free()
    == (entered.history.all(it => it.monday < monday)
      and (entered.issued_cards is none or monday.monday() == entered.monday.monday()))

  issue: IssueCost = if would_end_issue(entered, monday) {
    :ended
  } else if entered.is_issued() {
    :kept
  } else {
    :not_issued
  }

  still_away = entered.vendors.filter(it => entered.ground.is_away(it.id)).map(it => it.name)
  Costs { weeks_forgotten: weeks_closed_from(entered, monday), issue, still_away }
}

// Counts the weeks that reopening would forget. One that was recorded twice is still one week.
fn weeks_closed_from(entered: Office, monday: Date) -> Int {
  claim (result == 0) == entered.history.all(it => it.monday < monday)

  Set.of(entered.history.filter(it => it.monday >= monday).map(it => it.monday.monday())).size
}
