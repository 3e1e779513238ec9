// What has become of each request this week. The board, its dialog, the list of requests and Turns
// all read it from here.
import ./blocks { Block, BlockId }
import ./ground { Fixed, Ground }
import ./office { Office }
import ./turns { Decision }

pub data Fate { request: Block, state: State }

// A waiting request is heard each time that the week is settled. The others aren't.
pub type State = heard(Decision) | fixed(Fixed) | handed_back(Block) | away(AwayState)

// Whether an away vendor's request had a fixed block. Coming back only cancels a hand-back that was
// made by going.
pub type AwayState = not_handed_back | handed_back_by_going(Block) | handed_back_earlier(Block)

pub table Outcome | label: Str | tone: Literal {
  awarded         | "Awarded"  | "success"
  trimmed         | "Trimmed"  | "warning"
  refused         | "Refused"  | "danger"
}

pub spec fn Fate.gives(self, block: Block) -> Bool {
  match @state {
    :heard(decision) => decision.award == block
    :fixed(fixed) => fixed.block == block
    :handed_back(_) | :away(_) => false
  }
}

// The fixed blocks come first and then the hand-backs, each in the order that they were made. Then
// come the away vendors' requests, and those that were heard.
pub fn all(entered: Office, heard: [Decision]) -> List<Fate> {
  claim every block: Block {
    result.any(it => it.gives(block))
      == (entered.ground.fixed.any(it => it.block == block) or heard.any(it => it.award == block))
  }

  ground = entered.ground
  requests = Map.of(entered.requests, it => (it.id, it))
  fixed = ground.fixed.map(it => Fate { request: source_of(it.block, requests), state: :fixed(it) })
  handed_back = ground.handed_back
    .filter(it => not ground.is_away(it.vendor))
    .map(it => Fate { request: source_of(it, requests), state: :handed_back(it) })
  away = entered.requests
    .filter(it => ground.is_away(it.vendor))
    .map(request => Fate { request, state: :away(away_state(request, ground)) })
  fixed + handed_back + away + heard.map(of_decision)
}

pub fn of_decision(decision: Decision) -> Fate {
  Fate { request: decision.ask.request, state: :heard(decision) }
}

// Returns the request that a fixed or handed-back block was cut from.
fn source_of(block: Block, requests: Map<BlockId, Block>) -> Block {
  requests.get(block.id) else panic("a request takes its fixed block with it")
}

fn away_state(request: Block, ground: Ground) -> AwayState {
  match ground.hand_back_for(request.id) {
    none => :not_handed_back
    some(block) if ground.was_handed_back_by_going(block) => :handed_back_by_going(block)
    some(block) => :handed_back_earlier(block)
  }
}

// A hand-back or an away vendor's request has none, since it's neither given nor refused.
pub fn Fate.outcome(self) -> Outcome? {
  match @state {
    :heard(decision) => outcome_of(@request, decision.award)
    :fixed(fixed) => outcome_of(@request, fixed.block)
    :handed_back(_) | :away(_) => none
  }
}

pub fn outcome_of(request: Block, award: Block?) -> Outcome {
  given = award else return :refused
  if given.span == request.span { :awarded } else { :trimmed }
}
