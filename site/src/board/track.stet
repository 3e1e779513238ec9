// One pitch on one day, with its hours running across.
import icons { Icon }
import widgets/toasts
import ../desk
import ../rules/blocks { PitchId }
import ../rules/hours { Day, Hour, Span, closing, hours_a_day, opening }
import ./add_dialog
import ./block_dialog
import ./chosen
import ./layout { Piece }
import ./pens
import ./replay
import ./strokes { Stroke }

pub fn left_percent(span: Span) -> F64 { F64(span.from - opening) * 100.0 / F64(hours_a_day) }

pub fn width_percent(span: Span) -> F64 { F64(span.length()) * 100.0 / F64(hours_a_day) }

pub view Track(pitch: PitchId, day: Day) {
  live lanes = layout.lanes(replay.pieces.filter(it => layout.is_on_track(it.block, pitch, day)))

  var stroke: Stroke? = none

  // A drag that starts on a piece ends with a click on it, which shouldn't open it.
  var has_dragged = false

  // The hour that was pressed, unless the press was on a piece.
  var empty_hour: Hour? = none

  fn begin(press: PointerEvent) {
    if press.button != 0 { return }

    // A replay that went on would turn to another day under the pointer.
    replay.pause()
    @stroke = Stroke(press.id, press.x, press.width)
    @has_dragged = false
    @empty_hour = if press.target_is_self { strokes.hour_at(press.x, press.width) } else { none }
  }

  fn extend(move: PointerEvent) {
    if edit @stroke is some(drawn) and drawn.pointer == move.id {
      drawn.move_to(move.x, move.width)
      @has_dragged = drawn.is_drag
    }
  }

  fn finish(lift: PointerEvent) {
    if @stroke?.pointer != lift.id { return }
    drawn = @stroke.take() else return
    if not drawn.is_drag { return }

    vendor = chosen.vendor else panic("the board is only drawn when there's a vendor")
    pens.draw(vendor, pitch, [drawn.span(day)]) catch objection {
      toasts.show(objection.message, kind: :warning)
    }
  }

  // This waits for the click. A form that opened as a finger lifted would be clicked by that
  // finger.
  fn offer_form() {
    hour = @empty_hour.take() else return
    if not @has_dragged { add_dialog.open(pitch, day, hour) }
  }

  task drop_at_escape {
    run while @stroke is not none

    await Window.wait_for_key("Escape")
    @stroke = none
  }

  // allow(a11y): The "Add hours" button opens the same form from the keyboard.
  <div
    class="track"
    role="group"
    aria-label="{desk.office.pitch_name(pitch)} on {day.label}"
    on.pointerdown={begin(event)}
    on.pointermove={extend(event)}
    on.pointerup={finish(event)}
    on.click={offer_form()}
    on.pointercancel={@stroke = none}
  >
    <Backdrop pitch={pitch} day={day}/>
    for at, lane in @lanes key at {
      <div class="lane" class.worked={at == 0}>
        for piece in lane key piece.block.id {
          <PieceButton piece={piece} has_dragged={@has_dragged}/>
        }
      </div>
    }
    if @stroke is some(drawn) and drawn.is_drag { <Sketch span={drawn.span(day)}/> }
  </div>
}

view Sketch(span: Span) {
  <div class="sketch" style.left="{left_percent(span)}%" style.width="{width_percent(span)}%">
    <b>{span.times()}</b>
  </div>
}

view Backdrop(pitch: PitchId, day: Day) {
  live next_door =
    replay.worked.filter(it => blocks.are_close(desk.office.ground.close, pitch, it.pitch))

  <div class="backdrop">
    for hour in opening..closing {
      <i
        data-hour={hour}
        class.busy={desk.office.is_busy(pitch, day, hour)}
        class.shut={@next_door.any(it => it.span.has(day, hour))}
      ></i>
    }
  </div>
}

view PieceButton(piece: Piece, has_dragged: Bool) {
  block = piece.block
  name = desk.office.vendor_name(block.vendor)
  label = "{name}, {desk.office.place_and_time(block)}, {piece.look.caption}"

  <button
    class="plain piece is-{piece.look.name} ink-{desk.office.colour_of(block.vendor)}"
    style.left="{left_percent(block.span)}%"
    style.width="{width_percent(block.span)}%"
    aria-label={label}
    data-tip={label}
    on.click={if not has_dragged or event.click_count == 0 { block_dialog.open(block) }}
  >
    <b>
      if piece.look == :regular { <Icon name={icons.lock}/> }
      if piece.look == :fixed { <Icon name={icons.pin}/> }
      {name}
    </b>
    <small>
      if piece.look.is_worked {
        <Time hour={block.span.from}/>"–"<Time hour={block.span.to}/>
      } else {
        {piece.look.caption}
      }
    </small>
  </button>
}

// A phone has no room for the minutes.
pub view Time(hour: Int) {
  <span>"{hour}"<span class="wide-only">":00"</span></span>
}
