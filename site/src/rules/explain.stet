// Puts a decision into words that staff can read out to the vendor.
import ./blocks { Block }
import ./ground { Explanation, Fixed }
import ./office { Office }
import ./trimming
import ./turns { Decision }

pub table Outcome | label: Str | tone: Literal {
  awarded         | "Awarded"  | "success"
  trimmed         | "Trimmed"  | "warning"
  refused         | "Refused"  | "danger"
}

pub fn outcome(decision: Decision) -> Outcome {
  award = decision.award else return :refused
  if award.span == decision.ask.request.span { :awarded } else { :trimmed }
}

pub fn fixed_outcome(fixed: Fixed, entered: Office) -> Outcome {
  if fixed.block == entered.request(fixed.block.id) { :awarded } else { :trimmed }
}

pub fn fixed_reasons(fixed: Fixed, entered: Office) -> List<Text> {
  given = if fixed_outcome(fixed, entered) == :trimmed {
    "Trimmed to {fixed.block.span.times()}"
  } else {
    "Given in full"
  }

  turn = if fixed.is_contested {
    "It was contested, so it used up a turn."
  } else {
    "It wasn't contested, so it didn't use up a turn."
  }

  ["{given}, and fixed when the cards were issued.", turn]
}

pub fn hand_back_reasons(hand_back: Block, entered: Office) -> List<Text> {
  [
    "{entered.vendor_name(hand_back.vendor)} handed back {hand_back.span.times()}, so this request isn't heard again this week.",
    "Those hours don't count as missed.",
  ]
}

// The block is a request, or regular hours, of a vendor who's away.
pub fn away_reasons(block: Block, entered: Office) -> List<Text> {
  name = entered.vendor_name(block.vendor)
  if not entered.requests.has(block) {
    return ["{name} is away this week, so these hours count as released."]
  }

  unheard = "{name} is away this week, so this request isn't heard, and doesn't count as missed."
  hand_back = entered.ground.hand_back_for(block.id) else return [unheard]
  times = hand_back.span.times()
  note = if entered.ground.was_handed_back_by_going(hand_back) {
    "Going away handed back its fixed block, {times}. If {name} comes back, it waits like any other request."
  } else {
    "{name} had already handed back {times}, and coming back won't cancel that."
  }

  [unheard, note]
}

// `heard` has all of the week's decisions.
pub fn reasons(decision: Decision, heard: [Decision], entered: Office) -> List<Text> {
  obstacles = decision.in_the_way.sorted_by(block => block.span.from)
  obstacles.map(block => obstacle(block, decision, heard, entered)) + [verdict(decision, entered)]
}

pub fn explanation(decision: Decision, heard: [Decision], entered: Office) -> Explanation {
  Explanation { round: decision.round, reasons: reasons(decision, heard, entered) }
}

fn obstacle(block: Block, decision: Decision, heard: [Decision], entered: Office) -> Text {
  request = decision.ask.request
  name = entered.vendor_name(block.vendor)
  place = "{entered.pitch_name(block.pitch)} {block.span.times()}"
  if entered.ground.handed_back.has(block) {
    return "{name} handed back {place}, and isn't given those hours on any pitch."
  }

  is_fixed = entered.ground.fixed_for(block.id) is not none
  if block.vendor == request.vendor {
    return "{name} already has {place}{if is_fixed { " as a fixed block" } else { "" }}."
  }

  has_it = if block.pitch == request.pitch {
    "{name} has {place}"
  } else {
    "It's too close to {place}, which {name} has"
  }

  if is_fixed { return "{has_it} as a fixed block." }
  winner =
    heard.first_where(it => it.ask.request.id == block.id) else return "{has_it} as a regular."
  "{has_it} {precedence(winner, decision, entered.vendor_name(request.vendor))}."
}

fn precedence(winner: Decision, loser: Decision, losers_name: Str) -> Text {
  if winner.round == loser.round {
    "by an earlier pick ({ordinal(winner.ask.pick)}, to {losers_name}'s {ordinal(loser.ask.pick)})"
  } else {
    wins = (loser.round - 1).with_noun("contested block", "contested blocks")
    "from round {winner.round}. This request waited for round {loser.round}, since {losers_name} had won {wins}"
  }
}

fn verdict(decision: Decision, entered: Office) -> Text {
  award = decision.award else return what_was_left(decision, entered)
  given = if outcome(decision) == :trimmed {
    "Trimmed to {award.span.times()}, the longest stretch left"
  } else {
    "Given in full"
  }

  close = entered.ground.close
  if not decision.is_contested {
    why = if entered.requests.any(it => turns.also_wants(close, it, award)) {
      "No other vendor's request could have had those hours"
    } else {
      "Nobody else wanted those hours"
    }

    return "{given}. {why}, so it didn't use up a turn."
  }

  (ground, useful) = (entered.ground, entered.useful_length)
  rival_requests = entered.requests.filter(
    it => turns.is_rival(ground, useful, it, award) and ground.is_waiting(it)
  )
  rivals = entered.vendors.filter(vendor => rival_requests.any(it => it.vendor == vendor.id))
  "{given}. It was contested by {listed(rivals.map(it => it.name))}, so it used up a turn."
}

fn what_was_left(decision: Decision, entered: Office) -> Text {
  scrap = trimming.longest_free(decision.ask.request.span, decision.in_the_way, 1)
    else return "No part of it was left."
  "The longest stretch left was {scrap.times()}, short of the {entered.useful_length} hours that count as useful."
}

pub fn ordinal(number: Int) -> Text {
  if 11 <= number % 100 <= 13 { return "{number}th" }
  match number % 10 {
    1 => "{number}st"
    2 => "{number}nd"
    3 => "{number}rd"
    else => "{number}th"
  }
}

pub fn listed(names: [Text]) -> Text {
  if names.size < 2 { return names.join("") }
  "{names[..names.size - 1].join(", ")} and {names[names.size - 1]}"
}
