// Small pieces that several screens use.
import ./desk
import ./rules/blocks { Block, BlockId, VendorId }
import ./rules/explain
import ./rules/ground { Fixed }
import ./rules/turns { Decision }

pub view VendorName(vendor: VendorId) {
  <span class="vendor-name ink-{desk.office.colour_of(vendor)}">
    {desk.office.vendor_name(vendor)}
  </span>
}

pub view OutcomeBadge(decision: Decision) {
  outcome = explain.outcome(decision)

  <span class="badge {outcome.tone}">{outcome.label}</span>
}

// What has become of a request, whether or not it was heard.
pub view RequestBadge(request: BlockId) {
  if desk.settlement.decisions.first_where(it => it.ask.request.id == request) is some(decision) {
    <OutcomeBadge decision={decision}/>
  } else if desk.office.away_requests().any(it => it.id == request) {
    <span class="badge">"Away"</span>
  } else if desk.office.ground.hand_back_for(request) is not none {
    <span class="badge">"Handed back"</span>
  } else {
    <span class="badge">"Fixed"</span>
  }
}

pub view Reasons(decision: Decision) {
  <ReasonList reasons={explain.reasons(decision, desk.settlement.decisions, desk.office)}/>
}

pub view FixedReasons(fixed: Fixed) {
  <ReasonList reasons={explain.fixed_reasons(fixed, desk.office)}/>
}

pub view HandBackReasons(hand_back: Block) {
  <ReasonList reasons={explain.hand_back_reasons(hand_back, desk.office)}/>
}

pub view AwayReasons(block: Block) {
  <ReasonList reasons={explain.away_reasons(block, desk.office)}/>
}

// What was said of this request when the cards were issued, if that's been kept.
pub view WhenIssued(request: Block) {
  explanation = desk.office.when_issued(request) else return

  <div class="when-issued">
    <h3>"When issued"</h3>
    <p>"Round {explanation.round}"</p>
    for at, reason in explanation.reasons key at { <p>{reason}</p> }
  </div>
}

view ReasonList(reasons: [Text]) {
  <ul class="reasons">
    for at, reason in reasons key at { <li>{reason}</li> }
  </ul>
}

// What's wrong with a form, if anything is.
pub view Problem(message: Str) {
  if not message.is_empty() { <p class="alert danger" role="alert">{message}</p> }
}
