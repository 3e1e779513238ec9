// Says what became of a block and why, and lets staff change, release, hand back or remove it.
import widgets/dialog { Dialog }
import ../desk
import ../labels {
  AwayReasons, FixedReasons, HandBackReasons, OutcomeBadge, Problem, Reasons, RequestBadge,
  VendorName, WhenIssued,
}
import ../open_forms { CloseWhenGone, follow }
import ../rules/blocks { Block, BlockId, PitchId }
import ../rules/edits { Kind }
import ../rules/ground { Fixed, Regular }
import ../rules/hours { Day, Hour }
import ../rules/issuing
import ../rules/turns { Decision }
import ./form_fields { HourField, PitchField, checked_span }

var opened: BlockId? = none

pub fn open(id: BlockId) { @opened = id }

fn close() { @opened = none }

// Otherwise a block that another tab removed would open again when that was undone.
task forget_removed_block {
  run while @opened is some(id) and not desk.office.blocks().any(it => it.id == id)

  open_forms.say_closed()
  close()
}

pub view BlockDialog() {
  block = desk.office.blocks().first_where(it => it.id == @opened) else return
  regular = desk.office.ground.regulars.first_where(it => it.block.id == block.id)
  decision: read Decision? =
    desk.settlement.decisions.first_where(it => it.ask.request.id == block.id)
  kind = if regular is none { Kind.request } else { Kind.regular }

  <Dialog aria-label={kind.label} on.close={close()}>
    <div class="stack">
      <hgroup tabindex="-1" autofocus>
        <h2><VendorName vendor={block.vendor}/></h2>
        <p>{desk.office.place_and_time(block)}</p>
      </hgroup>
      if desk.office.ground.is_away(block.vendor) { <Away block={block}/> }
      if regular is some(hours) { <Release regular={hours}/> }
      if decision is some(heard) { <Verdict decision={heard}/> }
      if desk.office.ground.fixed_for(block.id) is some(fixed) { <FixedBlock fixed={fixed}/> }
      if desk.office.ground.hand_back_for(block.id) is some(hours)
          and not desk.office.ground.was_handed_back_by_going(hours) {
        <HandBack hand_back={hours}/>
      }
      <WhenIssued request={block}/>
      <BlockForm key={block.id} block={block} kind={kind}/>
    </div>
  </Dialog>
}

view Verdict(decision: Decision) {
  <div class="notice stack">
    <p>
      <OutcomeBadge decision={decision}/>
      " Choice {decision.ask.rank}, heard in round {decision.round}"
    </p>
    <Reasons decision={decision}/>
  </div>
}

view Away(block: Block) {
  <div class="notice stack">
    <p><span class="badge">"Away"</span></p>
    <AwayReasons block={block}/>
  </div>
}

view FixedBlock(fixed: Fixed) {
  <div class="notice stack">
    <p><RequestBadge request={fixed.block.id}/>" {fixed.block.span.label()}"</p>
    <FixedReasons fixed={fixed}/>
    <p>
      <button
        on.click={desk.change_or_warn(entered => issuing.hand_back(edit entered, fixed.block.id))}
      >
        "Hand back"
      </button>
    </p>
  </div>
}

view HandBack(hand_back: Block) {
  <div class="notice stack">
    <p><span class="badge">"Handed back"</span>" {hand_back.span.label()}"</p>
    <HandBackReasons hand_back={hand_back}/>
    <p>
      <button
        on.click={desk.change_or_warn(
          entered => issuing.cancel_hand_back(edit entered, hand_back.id)
        )}
      >
        "Cancel the hand-back"
      </button>
    </p>
  </div>
}

view Release(regular: Regular) {
  fn toggle() {
    desk.change_or_warn(
      entered => edits.set_released(edit entered, regular.block.id, not regular.is_released)
    )
  }

  <div class="notice stack">
    <p>
      if regular.is_released {
        "These regular hours are released for this week only, so anyone may be given them."
      } else {
        "These regular hours come round every week. Nobody else is given them unless they're released."
      }
    </p>
    <p>
      <button on.click={toggle()}>
        if regular.is_released { "Take them back" } else { "Release for this week" }
      </button>
    </p>
  </div>
}

view BlockForm(block: Block, kind: Kind) {
  var pitch = Int(block.pitch)
  var day = block.span.day
  var from: Hour = block.span.from
  var to: Hour = block.span.to
  var problem = ""
  var last_seen = block

  task follow_other_tabs {
    restart on block

    follow(edit @pitch, Int(@last_seen.pitch), Int(block.pitch))
    follow(edit @day, @last_seen.span.day, block.span.day)
    follow(edit @from, @last_seen.span.from, block.span.from)
    follow(edit @to, @last_seen.span.to, block.span.to)
    @last_seen = block
  }

  fn save() {
    desk.change(entered => {
      moved = Block { ..block, pitch: PitchId(@pitch), span: checked_span(@day, @from, @to) }
      edits.put_block(edit entered, kind, moved)
    }) catch objection {
      @problem = objection.message
      return
    }

    close()
  }

  fn remove() {
    desk.change_or_warn(entered => edits.remove_block(edit entered, block.id))
    close()
  }

  <CloseWhenGone is_gone={desk.office.pitch(PitchId(@pitch)) is none} on.close={close()}/>
  <form on.submit={save()}>
    <div class="field-pairs">
      <PitchField pitch={edit @pitch}/>
      <label>
        "Day"
        <select value={edit @day}>
          for choice in Day.all { <option value={choice.name}>{choice.label}</option> }
        </select>
      </label>
      <HourField label="From" hour={edit @from}/>
      <HourField label="Until" hour={edit @to}/>
    </div>
    <Problem message={@problem}/>
    <footer>
      <button type="button" class="ghost danger apart" on.click={remove()}>"Remove"</button>
      <button type="button" on.click={close()}>"Close"</button>
      <button class="primary">"Save"</button>
    </footer>
  </form>
}
