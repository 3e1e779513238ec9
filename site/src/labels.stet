// Small pieces that several screens use.
import ./desk
import ./rules/blocks { VendorId }
import ./rules/explain
import ./rules/turns { Decision }

pub view VendorName(vendor: VendorId) {
  <span class="vendor-name ink-{desk.office.colour_of(vendor)}">
    {desk.office.vendor_name(vendor)}
  </span>
}

pub view OutcomeBadge(decision: Decision) {
  outcome = explain.outcome(decision)

  <span class="badge {outcome.tone}">{outcome.label}</span>
}

pub view Reasons(decision: Decision) {
  <ul class="reasons">
    for at, reason in explain.reasons(decision, desk.settlement.decisions, desk.office) key at {
      <li>{reason}</li>
    }
  </ul>
}

// What's wrong with a form, if anything is.
pub view Problem(message: Str) {
  if not message.is_empty() { <p class="alert danger" role="alert">{message}</p> }
}
