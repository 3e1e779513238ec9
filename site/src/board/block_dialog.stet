// Says what became of a block and why, and lets staff change, release, hand back or remove it.
import widgets/dialog { Dialog }
import ../desk
import ../dialogs { CloseWhenGone, follow }
import ../labels { AwayBadge, FateBadge, Problem, ReasonList, Reasons, VendorName, WhenIssued }
import ../rules/blocks { Block, PitchId }
import ../rules/edits { Kind }
import ../rules/explain
import ../rules/fates { Fate }
import ../rules/ground { Regular }
import ../rules/hours { Day, Hour }
import ../rules/issuing
import ./form_fields { HourField, PitchField, checked_span }

// This is the block as it was when it was opened.
var opened: Block? = none

pub fn open(block: Block) { @opened = block }

fn close() { @opened = none }

pub view BlockDialog() {
  as_opened = @opened else return
  current = desk.office.blocks().first_where(it => it.id == as_opened.id)
  block = current else as_opened
  regular = desk.office.ground.regulars.first_where(it => it.block.id == block.id)
  kind = if regular is none { Kind.request } else { Kind.regular }

  <Dialog aria-label={kind.label} on.close={close()}>
    <div class="stack">
      <hgroup tabindex="-1" autofocus>
        <h2><VendorName vendor={block.vendor}/></h2>
        <p>{desk.office.place_and_time(block)}</p>
      </hgroup>
      if regular is some(hours) {
        if desk.office.ground.is_away(block.vendor) { <AwayRegular hours={block}/> }
        <Release regular={hours}/>
      }
      if desk.fate_of(block.id) is some(fate) {
        <FateNotice fate={fate}/>

        // Coming back won't cancel this hand-back, so it's shown with a button that does.
        if fate.state is :away(:handed_back_earlier(hours)) {
          <FateNotice fate={Fate { ..fate, state: :handed_back(hours) }}/>
        }
      }
      <WhenIssued request={block}/>
      <BlockForm key={block.id} block={block} kind={kind} is_removed={current is none}/>
    </div>
  </Dialog>
}

view FateNotice(fate: Fate) {
  fn hand_back() {
    desk.change_or_warn(entered => issuing.hand_back(edit entered, fate.request.id))
  }

  fn cancel_hand_back() {
    desk.change_or_warn(entered => issuing.cancel_hand_back(edit entered, fate.request.id))
  }

  <div class="notice stack">
    <p>
      <FateBadge fate={fate}/>
      match fate.state {
        :heard(decision) => " Choice {decision.ask.rank}, heard in round {decision.round}"
        :fixed(fixed) => " {fixed.block.span.label()}"
        :handed_back(block) => " {block.span.label()}"
        :away(_) => {}
      }
    </p>
    <Reasons fate={fate}/>
    match fate.state {
      :fixed(_) => <p><button on.click={hand_back()}>"Hand back"</button></p>
      :handed_back(_) => <p>
        <button on.click={cancel_hand_back()}>"Cancel the hand-back"</button>
      </p>
      :heard(_) | :away(_) => {}
    }
  </div>
}

view AwayRegular(hours: Block) {
  <div class="notice stack">
    <p><AwayBadge/></p>
    <ReasonList reasons={[explain.away_regular_reason(hours, desk.office)]}/>
  </div>
}

view Release(regular: Regular) {
  fn toggle() {
    desk.change_or_warn(
      entered => edits.set_released(edit entered, regular.block.id, not regular.is_released)
    )
  }

  <div class="notice stack">
    <p>
      if regular.is_released {
        "These regular hours are released for this week only, so anyone may be given them."
      } else {
        "These regular hours come round every week. Nobody else is given them unless they're released."
      }
    </p>
    <p>
      <button on.click={toggle()}>
        if regular.is_released { "Take them back" } else { "Release for this week" }
      </button>
    </p>
  </div>
}

view BlockForm(block: Block, kind: Kind, is_removed: Bool) {
  var pitch = Int(block.pitch)
  var day = block.span.day
  var from: Hour = block.span.from
  var to: Hour = block.span.to
  var problem = ""
  var last_seen = block

  task follow_other_tabs {
    restart on block

    follow(edit @pitch, Int(@last_seen.pitch), Int(block.pitch))
    follow(edit @day, @last_seen.span.day, block.span.day)
    follow(edit @from, @last_seen.span.from, block.span.from)
    follow(edit @to, @last_seen.span.to, block.span.to)
    @last_seen = block
  }

  fn save() {
    desk.change(entered => {
      moved = Block { ..block, pitch: PitchId(@pitch), span: checked_span(@day, @from, @to) }
      edits.put_block(edit entered, kind, moved)
    }) catch objection {
      @problem = objection.message
      return
    }

    close()
  }

  fn remove() {
    desk.change_or_warn(entered => edits.remove_block(edit entered, block.id))
    close()
  }

  <CloseWhenGone
    is_gone={is_removed or desk.office.pitch(PitchId(@pitch)) is none}
    on.close={close()}
  />
  <form on.submit={save()}>
    <div class="field-pairs">
      <PitchField pitch={edit @pitch}/>
      <label>
        "Day"
        <select value={edit @day}>
          for choice in Day.all { <option value={choice.name}>{choice.label}</option> }
        </select>
      </label>
      <HourField label="From" hour={edit @from}/>
      <HourField label="Until" hour={edit @to}/>
    </div>
    <Problem message={@problem}/>
    <footer>
      <button type="button" class="ghost danger apart" on.click={remove()}>"Remove"</button>
      <button type="button" on.click={close()}>"Close"</button>
      <button class="primary">"Save"</button>
    </footer>
  </form>
}
