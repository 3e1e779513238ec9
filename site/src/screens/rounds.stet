// Every request in the order that it was heard, with the reasons for its answer.
import ../desk
import ../labels { OutcomeBadge, Reasons, VendorName }
import ../rules/explain { Outcome }
import ../rules/standing { weeks_remembered }
import ../rules/turns { Decision }

pub view Rounds() {
  var only: Outcome? = none

  live heard = desk.settlement.decisions
  live shown = @heard.filter(it => @only is none or explain.outcome(it) == @only)
  live last_round = @heard.last()?.round else 0

  <div class="with-aside">
    <div class="stack">
      <div class="segmented" role="group" aria-label="Which requests">
        <button aria-pressed={@only is none} on.click={@only = none}>"All {@heard.size}"</button>
        for outcome in Outcome.all {
          <button aria-pressed={@only == outcome} on.click={@only = outcome}>
            "{outcome.label} {@heard.count(it => explain.outcome(it) == outcome)}"
          </button>
        }
      </div>
      for round in 1..=@last_round {
        <Round number={round} decisions={@shown.filter(it => it.round == round)}/>
      }
      if @heard.is_empty() {
        <p class="sheet empty">"Nobody has asked for anything yet. Draw requests on the board."</p>
      } else if @shown.is_empty() and @only is some(outcome) {
        <p class="sheet empty">"No request was {outcome.name} this week."</p>
      }
    </div>
    <HowItWorks/>
  </div>
}

view Round(number: Int, decisions: [Decision]) {
  if decisions.is_empty() { return }
  <section class="sheet round">
    <h2>"Round {number}"</h2>
    <ol>
      for decision in decisions key decision.ask.request.id {
        <li>
          <div class="who">
            <VendorName vendor={decision.ask.request.vendor}/>
            <small class="hint">"{explain.ordinal(decision.ask.rank)} choice"</small>
          </div>
          <div class="what">
            <b>{desk.office.place_and_time(decision.ask.request)}</b>
            <Reasons decision={decision}/>
          </div>
          <OutcomeBadge decision={decision}/>
        </li>
      }
    </ol>
  </section>
}

view HowItWorks() {
  <aside>
    <h2>"How the week is settled"</h2>
    <p><b>"Regulars first. "</b>"Their hours are never given away unless they're released."</p>
    <p>
      <b>"Then whoever fared worst. "</b>
      "That's the vendor with the fewest busy hours a week over the last {weeks_remembered} weeks. If two are level, it's the one who missed more hours, and then the one who did worse most recently."
    </p>
    <p>
      <b>"One contested block a turn. "</b>
      "A vendor's requests are heard in rank order until they win hours that someone else asked for and could have had. Then they wait for everyone else."
    </p>
    <p>
      <b>"Trim before refusing. "</b>
      "If part of a request has gone, the longest stretch left is given, so long as it lasts {desk.office.useful_length.with_noun("hour", "hours")}."
    </p>
    <p><b>"Room to sell. "</b>"Pitches that are too close are never awarded at the same time."</p>
  </aside>
}
