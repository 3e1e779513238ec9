// Small pieces that several screens use.
import ./desk
import ./rules/blocks { VendorId }
import ./rules/explain
import ./rules/turns { Decision }

pub view VendorName(vendor: VendorId) {
  <span class="vendor-name ink-{desk.office.colour_of(vendor)}">
    {desk.office.vendor_name(vendor)}
  </span>
}

pub view OutcomeBadge(decision: Decision) {
  outcome = explain.outcome(decision)

  <span class="badge {outcome.tone}">{outcome.label}</span>
}
