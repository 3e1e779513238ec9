// The Turns screen: what has become of every request, and why. Those that were waiting are in the
// order that they were heard.
import ../desk
import ../labels { FateBadge, Reasons, VendorName, WhenIssued }
import ../rules/fates { Fate, Outcome }
import ../rules/standing { weeks_remembered }
import ../rules/wording

pub view Turns() {
  var only: Outcome? = none

  live shown = desk.request_fates.filter(it => @only is none or it.outcome() == @only)
  live last_round = desk.settlement.decisions.last()?.round else 0

  <div class="with-aside">
    <div class="stack">
      <div class="segmented" role="group" aria-label="Which requests">
        <button aria-pressed={@only is none} on.click={@only = none}>
          "All {desk.office.requests.size}"
        </button>
        for outcome in Outcome.all {
          <button aria-pressed={@only == outcome} on.click={@only = outcome}>
            "{outcome.label} {desk.request_fates.count(it => it.outcome() == outcome)}"
          </button>
        }
      </div>
      <Section title="Fixed blocks" answers={@shown.filter(it => it.state is :fixed(_))}/>
      for round in 1..=@last_round {
        <Section
          title="Round {round}"
          answers={@shown.filter(it => it.state is :heard(decision) and decision.round == round)}
        />
      }
      <Section title="Handed back" answers={@shown.filter(it => it.state is :handed_back(_))}/>
      if @only is none {
        <Away answers={@shown.filter(it => it.state is :away(_))}/>
      }
      if desk.office.requests.is_empty() {
        <p class="sheet empty">"Nobody has asked for anything yet. Draw requests on the board."</p>
      } else if @only is some(outcome) and @shown.is_empty() {
        <p class="sheet empty">"No request was {outcome.name} this week."</p>
      }
    </div>
    <HowItWorks/>
  </div>
}

view Section(title: Str, answers: [Fate]) {
  if answers.is_empty() { return }
  <section class="sheet round">
    <h2>{title}</h2>
    <ol>
      for fate in answers key fate.request.id { <Answer fate={fate}/> }
    </ol>
  </section>
}

view Away(answers: [Fate]) {
  vendors = desk.office.vendors.filter(it => desk.office.ground.is_away(it.id))

  if vendors.is_empty() { return }
  <section class="sheet round">
    <h2>"Away this week"</h2>
    <p class="hint">
      "{wording.listed(vendors.map(it => it.name))} {if vendors.size == 1 { "is" } else { "are" }} away, so any regular hours of theirs count as released."
    </p>
    <ol>
      for vendor in vendors {
        for fate in answers.filter(it => it.request.vendor == vendor.id) key fate.request.id {
          <Answer fate={fate}/>
        }
      }
    </ol>
  </section>
}

view Answer(fate: Fate) {
  request = fate.request

  <li>
    <div class="who">
      <VendorName vendor={request.vendor}/>
      <small class="hint">"{wording.ordinal(desk.office.rank_of(request))} choice"</small>
    </div>
    <div class="what">
      <b>{desk.office.place_and_time(request)}</b>
      <Reasons fate={fate}/>
      <WhenIssued request={request}/>
    </div>
    <FateBadge fate={fate}/>
  </li>
}

view HowItWorks() {
  <aside>
    <h2>"How the week is settled"</h2>
    <p><b>"Regulars first. "</b>"Their hours are never given away unless they're released."</p>
    <p>
      <b>"Then whoever fared worst. "</b>
      "That's the vendor with the fewest busy hours a week over the last {weeks_remembered} weeks. If two are level, it's the one who missed more hours, and then the one who did worse most recently."
    </p>
    <p>
      <b>"One contested block a turn. "</b>
      "A vendor's requests are heard in rank order until they win hours that someone else asked for and could have had. Then they wait for everyone else."
    </p>
    <p>
      <b>"Trim before refusing. "</b>
      "If part of a request has gone, the longest stretch left is given, so long as it lasts {desk.office.useful_length.with_noun("hour", "hours")}."
    </p>
    <p><b>"Room to sell. "</b>"Pitches that are too close are never awarded at the same time."</p>
    <p>
      <b>"Issued cards stand. "</b>
      "Issuing fixes every award. Refused and new requests then wait for the hours that are left, and whoever holds the fewest contested blocks is heard next."
    </p>
  </aside>
}
