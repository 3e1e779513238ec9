// The vendors in pick order, and the chosen one's ranked requests and whether they're away.
import icons { Icon }
import extra/sortable { Sortable }
import ../desk
import ../labels { AwayBadge, FateBadge, VendorName }
import ../rules/blocks { Block, BlockId, VendorId }
import ../rules/going_away
import ../rules/wording
import ./block_dialog
import ./chosen

pub view PickOrder() {
  <section class="sheet pick-order">
    <h2>"Pick order"</h2>
    <p class="hint">"Fewest busy hours in recent weeks goes first. Choose a vendor to draw for."</p>
    <div class="scroller">
      <ol>
        for at, standing in desk.pick_order {
          is_away = desk.office.ground.is_away(standing.vendor)
          <li>
            <button
              class="plain"
              aria-label="Draw for {desk.office.vendor_name(standing.vendor)}"
              aria-description={if is_away { "Away" } else { none }}
              aria-pressed={chosen.vendor == standing.vendor}
              on.click={chosen.choose_vendor(standing.vendor)}
            >
              <span class="place">"{at + 1}"</span>
              <VendorName vendor={standing.vendor}/>
              if is_away { <AwayBadge/> }
              <small>
                if standing.weeks == 0 {
                  "no recent weeks"
                } else {
                  "{wording.average(standing.busy, standing.weeks)} h a week"
                }
              </small>
            </button>
          </li>
        }
      </ol>
      <p class="more" aria-hidden="true">"Scroll for more"<Icon name={icons.chevron_down}/></p>
    </div>
  </section>
}

pub view Ranking(vendor: VendorId) {
  live name = desk.office.vendor_name(vendor)
  live requests = desk.office.requests.filter(it => it.vendor == vendor)

  <section class="sheet ranking">
    <h2>"{@name}'s requests"</h2>
    <AwayBox vendor={vendor}/>
    if @requests.is_empty() {
      <p class="hint">"None yet. Drag across a pitch's hours to draw one."</p>
    } else {
      <p class="hint">"Most wanted first. Drag to reorder."</p>
      <Sortable
        items={@requests}
        id={it => it.id}
        name={it => desk.office.place_and_time(it)}
        label="Ranked requests"
        on.move={rerank(value)}
      >
        view row(request) {
          <div class="request">
            <span class="place">"{desk.office.rank_of(request)}"</span>
            <Whereabouts block={request}/>
            if desk.fate_of(request.id) is some(fate) { <FateBadge fate={fate}/> }
          </div>
        }
      </Sortable>
    }
    <RegularHours vendor={vendor}/>
  </section>
}

view AwayBox(vendor: VendorId) {
  fn set_away(is_away: Bool) {
    desk.change_or_warn(entered => {
      if is_away {
        going_away.go_away(edit entered, vendor)
      } else {
        going_away.come_back(edit entered, vendor)
      }
    })
  }

  <label class="away">
    <input
      type="checkbox"
      checked={desk.office.ground.is_away(vendor)}
      on.change={set_away(checked)}
    />
    "Away this week"
  </label>
  if desk.office.ground.fixed.any(it => it.block.vendor == vendor) {
    <p class="hint">"Ticking this hands back their fixed blocks."</p>
  }
}

view RegularHours(vendor: VendorId) {
  regulars = desk.office.ground.regulars.filter(it => it.block.vendor == vendor)

  if regulars.is_empty() { return }
  <h3>"Regular hours"</h3>
  for regular in regulars.sorted_by(it => it.block.span.start()) key regular.block.id {
    <div class="regular">
      <Whereabouts block={regular.block}/>
      <span class="badge">
        if regular.is_released {
          "Released"
        } else if desk.office.ground.is_away(vendor) {
          "Away"
        } else {
          "Held"
        }
      </span>
    </div>
  }
}

view Whereabouts(block: Block) {
  <button
    class="plain whereabouts"
    aria-label="Open {desk.office.place_and_time(block)}"
    on.click={block_dialog.open(block)}
  >
    <b>{desk.office.pitch_name(block.pitch)}</b><small>{block.span.label()}</small>
  </button>
}

fn rerank(move: sortable.Move<BlockId>) {
  desk.change_or_warn(entered => move.apply(edit entered.requests, request => request.id))
}
