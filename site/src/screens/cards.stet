// A pocket card for each vendor, to print and cut out.
import icons { Icon }
import ../desk
import ../rules/absences
import ../rules/blocks { Block }
import ../rules/office { Vendor }
import ../rules/wording
import ./issue_panel { IssuePanel }

pub view Cards() {
  // This is a vendor's id, or "marked". If it matches nobody, everyone's card shows.
  var only = ""

  live chosen = desk.office.vendors.filter(vendor => {
    if @only == "marked" {
      desk.marked.any(it => it.vendor == vendor.id)
    } else {
      @only == "{Int(vendor.id)}"
    }
  })

  live vendors = if @chosen.is_empty() { desk.office.vendors } else { @chosen }

  fn print_marked() {
    @only = "marked"
    await next_draw()
    Window.print()
  }

  <div class="row screen-only toolbar">
    <hgroup class="apart">
      <h2>"Pocket cards"</h2>
      <p>"They print two across. Cut along the dashes."</p>
    </hgroup>
    <select
      aria-label="Whose cards"
      value={if @chosen.is_empty() { "" } else { @only }}
      on.change={@only = value}
    >
      <option value="">"Everyone"</option>
      if not desk.marked.is_empty() { <option value="marked">"Marked cards"</option> }
      for vendor in desk.office.vendors { <option value={Int(vendor.id)}>{vendor.name}</option> }
    </select>
    if not desk.marked.is_empty() {
      <button on.click={await print_marked()}>
        "Print {desk.marked.size.with_noun("marked card", "marked cards")}"
      </button>
    }
    <button class="primary" disabled={@vendors.is_empty()} on.click={Window.print()}>
      <Icon name={icons.printer}/>"Print {@vendors.size.with_noun("card", "cards")}"
    </button>
  </div>
  <IssuePanel/>
  if @vendors.is_empty() { <p class="sheet empty">"There are no vendors yet."</p> }
  <div class="cards">
    for vendor in @vendors {
      <div class="slot"><Card vendor={vendor}/><Mark vendor={vendor}/></div>
    }
  </div>
}

view Mark(vendor: Vendor) {
  reprint = desk.marked.first_where(it => it.vendor == vendor.id) else return

  <div class="mark screen-only">
    <b>"Reprint {vendor.name}'s card"</b>
    for at, change in reprint.in_words() key at { <p>{change}</p> }
  </div>
}

// A card may be lost in the street, so it names no other vendor.
view Card(vendor: Vendor) {
  blocks =
    desk.settlement.awards.filter(it => it.vendor == vendor.id).sorted_by(it => it.span.start())
  is_away = desk.office.ground.is_away(vendor.id)

  <article class="pocket-card light ink-{vendor.colour}" aria-label="{vendor.name}'s card">
    <header>
      <h3>{vendor.name}</h3>
      <small>{wording.week_of(desk.office.monday)}</small>
    </header>
    <ul>
      for block in blocks { <Line block={block}/> }
    </ul>
    if not is_away { <Absences vendor={vendor}/> }
    <footer>
      if is_away {
        "Away this week"
      } else if blocks.is_empty() {
        "No pitch this week. Please ask at the office."
      } else {
        "{blocks.sum(it => it.span.length()).with_noun("hour", "hours")} this week"
      }
    </footer>
  </article>
}

view Line(block: Block) {
  pitch = desk.office.pitch(block.pitch) else return

  <li>
    <span>
      <b>{block.span.day.short}</b>
      <small>{wording.date_of(block.span.day, desk.office.monday)}</small>
    </span>
    <span><b>{block.span.times()}</b><small>{origin(block)}</small></span>
    <span><b>{pitch.name}</b><small>{pitch.directions}</small></span>
  </li>
}

fn origin(block: Block) -> Text {
  request = desk.office.requests.first_where(it => it.id == block.id) else return "regular"
  if block != request { "trimmed" } else { "" }
}

// These are the hours that a vendor might otherwise turn up for.
view Absences(vendor: Vendor) {
  released =
    desk.office.ground.regulars.filter(it => it.block.vendor == vendor.id and it.is_released)

  for regular in released key regular.block.id {
    <Absence why="Released" block={regular.block}/>
  }
  for block in desk.office.ground.handed_back.filter(it => it.vendor == vendor.id) {
    <Absence why="Handed back" block={block}/>
  }
  for decision in desk.settlement.decisions_for(vendor.id).filter(it => it.award is none)
      key decision.ask.request.id {
    <Absence why="Not this time" block={decision.ask.request}/>
  }
}

view Absence(why: Str, block: Block) {
  for span in absences.not_given(block, desk.settlement.awards) key span.from {
    <p>"{why}: {desk.office.place_and_time(Block { ..block, span })}"</p>
  }
}
