// One pitch on one day, with its hours running across.
import icons { Icon }
import ../desk
import ../rules/blocks { PitchId }
import ../rules/hours { Day, Span, closing, hours_a_day, opening }
import ./block_dialog
import ./layout { Piece }

live pieces = layout.pieces(desk.office, desk.settlement.decisions)

pub fn left_percent(span: Span) -> F64 { F64(span.from - opening) * 100.0 / F64(hours_a_day) }

pub fn width_percent(span: Span) -> F64 { F64(span.length()) * 100.0 / F64(hours_a_day) }

pub view Track(pitch: PitchId, day: Day) {
  live lanes = layout.lanes(@pieces.filter(it => layout.is_on_track(it.block, pitch, day)))

  <div class="track" role="group" aria-label="{desk.office.pitch_name(pitch)} on {day.label}">
    <Backdrop pitch={pitch} day={day}/>
    for at, lane in @lanes key at {
      <div class="lane" class.worked={at == 0}>
        for piece in lane key piece.block.id { <PieceButton piece={piece}/> }
      </div>
    }
  </div>
}

view Backdrop(pitch: PitchId, day: Day) {
  live next_door =
    desk.settlement.awards.filter(it => blocks.are_close(desk.office.ground.close, pitch, it.pitch))

  <div class="backdrop">
    for hour in opening..closing {
      <i
        data-hour={hour}
        class.busy={desk.office.is_busy(pitch, day, hour)}
        class.shut={@next_door.any(it => it.span.has(day, hour))}
      ></i>
    }
  </div>
}

view PieceButton(piece: Piece) {
  block = piece.block
  name = desk.office.vendor_name(block.vendor)
  label = "{name}, {desk.office.place_and_time(block)}, {piece.look.caption}"

  <button
    class="plain piece is-{piece.look.name} ink-{desk.office.colour_of(block.vendor)}"
    style.left="{left_percent(block.span)}%"
    style.width="{width_percent(block.span)}%"
    aria-label={label}
    data-tip={label}
    on.click={block_dialog.open(block.id)}
  >
    <b>
      if piece.look == :regular { <Icon name={icons.lock}/> } {name}
    </b>
    <small>
      if piece.look.is_worked { {block.span.times()} } else { {piece.look.caption} }
    </small>
  </button>
}
