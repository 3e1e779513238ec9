// Plays the week's decisions on the board, one request at a time.
import icons { Icon }
import ../desk
import ../labels { FateBadge, Reasons, VendorName }
import ../rules/fates
import ./chosen
import ./layout

const pace = 2500ms

// How many requests have been heard. It's none when the board shows the finished week.
var position: Int? = none
var is_playing = false

live decisions = desk.settlement.decisions
live heard_count = (@position else @decisions.size).clamp(0, @decisions.size)

pub live pieces = layout.pieces(desk.office, @decisions[..@heard_count], @decisions[@heard_count..])
pub live worked = @pieces.filter(piece => piece.look.is_worked).map(piece => piece.block)

fn go_to(count: Int) {
  @position = count
  if @decisions.get(count - 1) is some(latest) { chosen.show_day(latest.ask.request.span.day) }
}

fn scrub_to(count: Int) {
  pause()
  go_to(count)
}

fn play() {
  if @heard_count == @decisions.size { go_to(0) }
  @is_playing = true
}

pub fn pause() { @is_playing = false }

fn stop() { (@position, @is_playing) = (none, false) }

pub view ReplayButton() {
  <button class="ghost" disabled={@decisions.is_empty()} on.click={play()}>
    <Icon name={icons.play}/>"Watch it settle"
  </button>
}

pub view Replay() {
  // A half-settled board mustn't be taken for the answer, so a change or a return to the board ends
  // it.
  task stop_at_a_change {
    restart on desk.office

    stop()
  }

  task advance {
    run while @is_playing

    while @heard_count < @decisions.size {
      await sleep(pace)
      go_to(@heard_count + 1)
    }

    pause()
  }

  if @position is not none { <div class="notice replay"><Controls/><Commentary/></div> }
}

view Controls() {
  <div class="controls">
    <button
      class="icon"
      aria-label={if @is_playing { "Pause" } else { "Play" }}
      on.click={if @is_playing { pause() } else { play() }}
    >
      if @is_playing { <Icon name={icons.pause}/> } else { <Icon name={icons.play}/> }
    </button>
    <input
      type="range"
      aria-label="Requests heard"
      min="0"
      max={@decisions.size}
      value={@heard_count}
      on.input={scrub_to(value)}
    />
    <span class="hint">"{@heard_count} of {@decisions.size}"</span>
    <button on.click={stop()}>"Done"</button>
  </div>
}

view Commentary() {
  <div class="commentary" role="status">
    if @decisions.get(@heard_count - 1) is some(latest) {
      fate = fates.of_decision(latest)
      <p>
        "Round {latest.round}: "
        <VendorName vendor={fate.request.vendor}/>
        " asks for {desk.office.place_and_time(fate.request)} "
        <FateBadge fate={fate}/>
      </p>
      <div class="hint"><Reasons fate={fate}/></div>
    } else if desk.office.is_issued() {
      <p>
        "The regulars' hours and the fixed blocks go on the board first. Then the waiting requests are heard."
      </p>
    } else {
      <p>"The regulars' hours go on the board first. Every request is still waiting."</p>
    }
  </div>
}
