// Offices that earlier versions of the page saved, which lack the later fields.
import test_tabs { BrowserTab, open_tab }
import ./rules/offices { usual_entries }
import ./staff {
  anns_station, board, bobs_market, bobs_station, cals_market, cals_station, issue, kept_reasons,
  pick_order, saved, toggle_away,
}

with test_tabs

// The usual entries, as the page saved them before weeks could be issued.
const older_save = `{"monday":"2027-03-08","vendors":[{"id":1,"name":"Ann","colour":0},`
  + `{"id":2,"name":"Bob","colour":0},{"id":3,"name":"Cal","colour":0}],"pitches":[`
  + `{"id":4,"name":"Station","directions":"","busy":[["monday",8],["monday",9],["monday",10]]},`
  + `{"id":6,"name":"Market","directions":"","busy":[]},`
  + `{"id":7,"name":"Library","directions":"","busy":[]}],`
  + `"ground":{"regulars":[],"close":[]},"requests":[`
  + `{"id":10,"vendor":1,"pitch":4,"span":{"day":"monday","from":8,"to":11}},`
  + `{"id":11,"vendor":2,"pitch":4,"span":{"day":"monday","from":8,"to":11}},`
  + `{"id":12,"vendor":2,"pitch":6,"span":{"day":"tuesday","from":10,"to":13}},`
  + `{"id":13,"vendor":3,"pitch":6,"span":{"day":"tuesday","from":10,"to":13}},`
  + `{"id":14,"vendor":3,"pitch":4,"span":{"day":"monday","from":8,"to":11}}],`
  + `"useful_length":2,"history":[],"next_id":15,"is_sample":false}`

fn open_saved(text: Str) -> BrowserTab {
  tab = open_tab("/")
  tab.store(:local, "office", text)
  tab.reload()
  tab
}

test "an older save opens as not issued, and can be issued" {
  tab = open_saved(older_save)
  expect tab.is_visible("Week of 8 March 2027") and not tab.is_visible("Cards issued")
  expect saved(tab) == usual_entries()
  issue(tab)
  expect board(tab) == ["{anns_station}, fixed", "{bobs_market}, fixed"]
}

test "an older save opens with nobody away, and a vendor can be ticked" {
  with_an_issue = `"close":[],"fixed":[],"handed_back":[]`
  tab = open_saved(each(older_save, older_save.replace(`"close":[]`, with_an_issue)))
  expect pick_order(tab) == ["Ann", "Bob", "Cal"] and saved(tab) == usual_entries()
  toggle_away(tab, "Ann")
  expect pick_order(tab) == ["Ann", "Away", "Bob", "Cal"]
}

test "an issued week that was saved without reasons opens with none, and gains just the refusals'" {
  anns = `{"id":10,"vendor":1,"pitch":4,"span":{"day":"monday","from":8,"to":11}}`
  bobs = `{"id":12,"vendor":2,"pitch":6,"span":{"day":"tuesday","from":10,"to":13}}`
  fixed = [anns, bobs].map(it => `{"block":` + it + `,"is_contested":true}`).join(",")
  tab = open_saved(
    older_save
      .replace(`"close":[]`, `"close":[],"fixed":[` + fixed + "]")
      .replace(`"is_sample":false`, `"is_sample":false,"issued_cards":[]`)
  )
  expect board(tab) == ["{anns_station}, fixed", "{bobs_market}, fixed"]
    and kept_reasons(tab).is_empty()

  issue(tab)
  expect kept_reasons(tab).map(it => it.cut_text(": ").0)
    == [cals_market, cals_station, bobs_station]
}
