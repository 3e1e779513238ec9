// Small pieces that several screens use.
import ./desk
import ./rules/blocks { Block, VendorId }
import ./rules/explain
import ./rules/fates { Fate }

pub view VendorName(vendor: VendorId) {
  <span class="vendor-name ink-{desk.office.colour_of(vendor)}">
    {desk.office.vendor_name(vendor)}
  </span>
}

pub view FateBadge(fate: Fate) {
  match fate.state {
    :heard(decision) => {
      outcome = fates.outcome_of(fate.request, decision.award)
      <span class="badge {outcome.tone}">{outcome.label}</span>
    }
    :fixed(_) => <span class="badge">"Fixed"</span>
    :handed_back(_) => <span class="badge">"Handed back"</span>
    :away(_) => <AwayBadge/>
  }
}

pub view AwayBadge() { <span class="badge">"Away"</span> }

pub view Reasons(fate: Fate) {
  <ReasonList reasons={explain.fate_reasons(fate, desk.settlement.decisions, desk.office)}/>
}

pub view ReasonList(reasons: [Text]) {
  <ul class="reasons">
    for at, reason in reasons key at { <li>{reason}</li> }
  </ul>
}

// What was said of this request when the cards were issued, if that's been kept.
pub view WhenIssued(request: Block) {
  explanation = desk.office.when_issued(request) else return

  <div class="when-issued">
    <h3>"When issued"</h3>
    <p>"Round {explanation.round}"</p>
    for at, reason in explanation.reasons key at { <p>{reason}</p> }
  </div>
}

// What's wrong with a form, if anything is.
pub view Problem(message: Str) {
  if not message.is_empty() { <p class="alert danger" role="alert">{message}</p> }
}
