// Puts what became of a request into words that staff can read out to the vendor.
import ./blocks { Block }
import ./fates { AwayState, Fate }
import ./ground { Explanation, Fixed }
import ./office { Office }
import ./trimming
import ./turns { Decision }
import ./wording

// `heard` has all of the week's decisions.
pub fn fate_reasons(fate: Fate, heard: [Decision], entered: Office) -> List<Text> {
  match fate.state {
    :heard(decision) => reasons(decision, heard, entered)
    :fixed(fixed) => fixed_reasons(fixed, fate.request)
    :handed_back(block) => hand_back_reasons(block, entered)
    :away(state) => away_reasons(state, entered.vendor_name(fate.request.vendor))
  }
}

fn fixed_reasons(fixed: Fixed, request: Block) -> List<Text> {
  given = if fates.outcome_of(request, fixed.block) == :trimmed {
    "Trimmed to {fixed.block.span.times()}"
  } else {
    "Given in full"
  }

  turn = if fixed.is_contested {
    "It was contested, so it used up a turn."
  } else {
    "It wasn't contested, so it didn't use up a turn."
  }

  ["{given}, and fixed when the cards were issued.", turn]
}

fn hand_back_reasons(hand_back: Block, entered: Office) -> List<Text> {
  [
    "{entered.vendor_name(hand_back.vendor)} handed back {hand_back.span.times()}, so this request isn't heard again this week.",
    "Those hours don't count as missed.",
  ]
}

fn away_reasons(state: AwayState, name: Str) -> List<Text> {
  unheard = "{name} is away this week, so this request isn't heard, and doesn't count as missed."
  note = match state {
    :not_handed_back => return [unheard]
    :handed_back_by_going(block) => "Going away handed back its fixed block, {block.span.times()}. If {name} comes back, it waits like any other request."
    :handed_back_earlier(block) =>
      "{name} had already handed back {block.span.times()}, and coming back won't cancel that."
  }

  [unheard, note]
}

pub fn away_regular_reason(hours: Block, entered: Office) -> Text {
  "{entered.vendor_name(hours.vendor)} is away this week, so these hours count as released."
}

pub fn reasons(decision: Decision, heard: [Decision], entered: Office) -> List<Text> {
  obstacles = decision.in_the_way.sorted_by(block => block.span.from)
  obstacles.map(block => obstacle(block, decision, heard, entered)) + [verdict(decision, entered)]
}

pub fn explanation(decision: Decision, heard: [Decision], entered: Office) -> Explanation {
  Explanation { round: decision.round, reasons: reasons(decision, heard, entered) }
}

fn obstacle(block: Block, decision: Decision, heard: [Decision], entered: Office) -> Text {
  request = decision.ask.request
  name = entered.vendor_name(block.vendor)
  place = "{entered.pitch_name(block.pitch)} {block.span.times()}"
  if entered.ground.handed_back.has(block) {
    return "{name} handed back {place}, and isn't given those hours on any pitch."
  }

  is_fixed = entered.ground.fixed_for(block.id) is not none
  if block.vendor == request.vendor {
    return "{name} already has {place}{if is_fixed { " as a fixed block" } else { "" }}."
  }

  has_it = if block.pitch == request.pitch {
    "{name} has {place}"
  } else {
    "It's too close to {place}, which {name} has"
  }

  if is_fixed { return "{has_it} as a fixed block." }
  winner =
    heard.first_where(it => it.ask.request.id == block.id) else return "{has_it} as a regular."
  "{has_it} {precedence(winner, decision, entered.vendor_name(request.vendor))}."
}

fn precedence(winner: Decision, loser: Decision, losers_name: Str) -> Text {
  if winner.round == loser.round {
    "by an earlier pick ({wording.ordinal(winner.ask.pick)}, to {losers_name}'s {wording.ordinal(loser.ask.pick)})"
  } else {
    wins = (loser.round - 1).with_noun("contested block", "contested blocks")
    "from round {winner.round}. This request waited for round {loser.round}, since {losers_name} had won {wins}"
  }
}

fn verdict(decision: Decision, entered: Office) -> Text {
  award = decision.award else return what_was_left(decision, entered)
  given = if fates.outcome_of(decision.ask.request, award) == :trimmed {
    "Trimmed to {award.span.times()}, the longest stretch left"
  } else {
    "Given in full"
  }

  close = entered.ground.close
  if not decision.is_contested {
    why = if entered.requests.any(it => turns.also_wants(close, it, award)) {
      "No other vendor's request could have had those hours"
    } else {
      "Nobody else wanted those hours"
    }

    return "{given}. {why}, so it didn't use up a turn."
  }

  (ground, useful) = (entered.ground, entered.useful_length)
  rival_requests = entered.requests.filter(
    it => turns.is_rival(ground, useful, it, award) and ground.is_waiting(it)
  )
  rivals = entered.vendors.filter(vendor => rival_requests.any(it => it.vendor == vendor.id))
  "{given}. It was contested by {wording.listed(rivals.map(it => it.name))}, so it used up a turn."
}

fn what_was_left(decision: Decision, entered: Office) -> Text {
  scrap = trimming.longest_free(decision.ask.request.span, decision.in_the_way, 1)
    else return "No part of it was left."
  "The longest stretch left was {scrap.times()}, short of the {entered.useful_length} hours that count as useful."
}
