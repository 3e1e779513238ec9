// The fixed blocks, and then every waiting request in the order that it was heard, with the reasons
// for its answer.
import ../desk
import ../labels {
  AwayReasons, FixedReasons, HandBackReasons, Reasons, RequestBadge, VendorName, WhenIssued,
}
import ../rules/blocks { Block }
import ../rules/explain { Outcome }
import ../rules/ground { Fixed }
import ../rules/standing { weeks_remembered }
import ../rules/turns { Decision }

pub view Rounds() {
  var only: Outcome? = none

  live heard = desk.settlement.decisions
  live shown = @heard.filter(it => @only is none or explain.outcome(it) == @only)
  live fixed = desk.office.ground.fixed
  live shown_fixed =
    @fixed.filter(it => @only is none or explain.fixed_outcome(it, desk.office) == @only)
  live outcomes =
    @fixed.map(it => explain.fixed_outcome(it, desk.office)) + @heard.map(explain.outcome)
  live last_round = @heard.last()?.round else 0

  <div class="with-aside">
    <div class="stack">
      <div class="segmented" role="group" aria-label="Which requests">
        <button aria-pressed={@only is none} on.click={@only = none}>
          "All {desk.office.requests.size}"
        </button>
        for outcome in Outcome.all {
          <button aria-pressed={@only == outcome} on.click={@only = outcome}>
            "{outcome.label} {@outcomes.count(it => it == outcome)}"
          </button>
        }
      </div>
      <FixedBlocks fixed={@shown_fixed}/>
      for round in 1..=@last_round {
        <Round number={round} decisions={@shown.filter(it => it.round == round)}/>
      }
      if @only is none { <HandBacks/><Away/> }
      if desk.office.requests.is_empty() {
        <p class="sheet empty">"Nobody has asked for anything yet. Draw requests on the board."</p>
      } else if @only is some(outcome) and not @outcomes.has(outcome) {
        <p class="sheet empty">"No request was {outcome.name} this week."</p>
      }
    </div>
    <HowItWorks/>
  </div>
}

view FixedBlocks(fixed: [Fixed]) {
  if fixed.is_empty() { return }
  <section class="sheet round">
    <h2>"Fixed blocks"</h2>
    <ol>
      for it in fixed key it.block.id {
        <Answer request={desk.office.request(it.block.id)}><FixedReasons fixed={it}/></Answer>
      }
    </ol>
  </section>
}

view Round(number: Int, decisions: [Decision]) {
  if decisions.is_empty() { return }
  <section class="sheet round">
    <h2>"Round {number}"</h2>
    <ol>
      for decision in decisions key decision.ask.request.id {
        <Answer request={decision.ask.request}><Reasons decision={decision}/></Answer>
      }
    </ol>
  </section>
}

view HandBacks() {
  hand_backs = desk.office.present_hand_backs()

  if hand_backs.is_empty() { return }
  <section class="sheet round">
    <h2>"Handed back"</h2>
    <ol>
      for it in hand_backs {
        <Answer request={desk.office.request(it.id)}><HandBackReasons hand_back={it}/></Answer>
      }
    </ol>
  </section>
}

view Away() {
  vendors = desk.office.vendors.filter(it => desk.office.ground.is_away(it.id))
  requests = desk.office.away_requests()

  if vendors.is_empty() { return }
  <section class="sheet round">
    <h2>"Away this week"</h2>
    <p class="hint">
      "{explain.listed(vendors.map(it => it.name))} {if vendors.size == 1 { "is" } else { "are" }} away, so any regular hours of theirs count as released."
    </p>
    <ol>
      for vendor in vendors {
        for request in requests.filter(it => it.vendor == vendor.id) {
          <Answer request={request}><AwayReasons block={request}/></Answer>
        }
      }
    </ol>
  </section>
}

view Answer(request: Block, children: view()) {
  <li>
    <div class="who">
      <VendorName vendor={request.vendor}/>
      <small class="hint">"{explain.ordinal(desk.office.rank_of(request))} choice"</small>
    </div>
    <div class="what">
      <b>{desk.office.place_and_time(request)}</b>
      children()
      <WhenIssued request={request}/>
    </div>
    <RequestBadge request={request.id}/>
  </li>
}

view HowItWorks() {
  <aside>
    <h2>"How the week is settled"</h2>
    <p><b>"Regulars first. "</b>"Their hours are never given away unless they're released."</p>
    <p>
      <b>"Then whoever fared worst. "</b>
      "That's the vendor with the fewest busy hours a week over the last {weeks_remembered} weeks. If two are level, it's the one who missed more hours, and then the one who did worse most recently."
    </p>
    <p>
      <b>"One contested block a turn. "</b>
      "A vendor's requests are heard in rank order until they win hours that someone else asked for and could have had. Then they wait for everyone else."
    </p>
    <p>
      <b>"Trim before refusing. "</b>
      "If part of a request has gone, the longest stretch left is given, so long as it lasts {desk.office.useful_length.with_noun("hour", "hours")}."
    </p>
    <p><b>"Room to sell. "</b>"Pitches that are too close are never awarded at the same time."</p>
    <p>
      <b>"Issued cards stand. "</b>
      "Issuing fixes every award. Refused and new requests then wait for the hours that are left, and whoever holds the fewest contested blocks is heard next."
    </p>
  </aside>
}
