import ./blocks { BlockId }
import ./edits { add_block }
import ./issuing
import ./offices { ann, block, bob, market, small_office, span, station }
import ./roster { PitchDetails }
import ./week

const anns = BlockId(10)

// Ann has a fixed block at the station, and Bob is the regular at the market.
fn issued() -> Office {
  var entered = small_office()
  entered.pitches[2].directions = "North arch"
  add_block(edit entered, :request, ann, station, span(8, 11))
  add_block(edit entered, :regular, bob, market, span(9, 12))
  issuing.issue_cards(edit entered)
  entered
}

fn marks_in_words(entered: Office) -> List<Text> {
  marked(entered, week.settle(entered).awards)
    .map(it => "{entered.vendor_name(it.vendor)}: {it.in_words().join(" ")}")
}

expect marks_in_words(issued()).is_empty()

test "a card isn't marked for a new name, or for the same block from another request" {
  var entered = issued()
  roster.rename_vendor(edit entered, ann, "Anna")
  edits.remove_block(edit entered, anns)
  add_block(edit entered, each(edits.Kind.request, edits.Kind.regular), ann, station, span(8, 11))
  expect marks_in_words(entered).is_empty()
}

test "regular hours that move are a change, or else a loss and a gain" {
  lost = "Lost Market, Mon 9:00–12:00."
  (pitch, hours, words) = each(
    (market, span(9, 13), "Changed Market, Mon 9:00–12:00: the hours are now 9:00–13:00."),
    (market, span(9, 12, day: :friday), "{lost} Gained Market, Fri 9:00–12:00."),
    (station, span(11, 12), "{lost} Gained Station, Mon 11:00–12:00."),
  )
  var entered = issued()
  edits.put_block(edit entered, :regular, block(11, bob, pitch, hours))
  expect marks_in_words(entered) == ["Bob: {words}"]
}

test "a pitch's new name or directions mark the cards that it's on" {
  (name, directions, words) = each(
    ("Cross", "North arch", "the pitch is now called Cross"),
    ("Market", "", "the directions have gone"),
    ("Cross", "Steps", "the pitch is now called Cross and the directions are now “Steps”"),
  )
  var entered = issued()
  roster.save_pitch(edit entered, PitchDetails { id: market, name, directions })
  expect marks_in_words(entered) == ["Bob: Changed Market, Mon 9:00–12:00: {words}."]
}

test "a removed pitch is lost under the name that the card has" {
  var entered = issued()
  roster.remove_pitch(edit entered, station)
  expect marks_in_words(entered) == ["Ann: Lost Station, Mon 8:00–11:00."]
}

test "a newcomer is marked once they have a block, and a vendor who has left never is" {
  var entered = issued()
  roster.remove_vendor(edit entered, ann)
  dee = roster.add_vendor(edit entered, "Dee")
  expect marks_in_words(entered).is_empty()
  add_block(edit entered, :request, dee, station, span(8, 11))
  expect marks_in_words(entered) == ["Dee: Gained Station, Mon 8:00–11:00."]
}
