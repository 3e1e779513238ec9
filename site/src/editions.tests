import ./rules/offices { usual_entries }

test "an office is another one unless it differs just in its edition or its next id" {
  shown = as_new(usual_entries())
  expect not is_another(Office { ..for_backup(shown), next_id: 99 }, shown)
  expect is_another(Office { ..shown, useful_length: 3 }, shown)
}

test "an id stays used within an edition, and another office brings its own" {
  shown = Office { ..usual_entries(), next_id: 99 }
  var undone = usual_entries(), opened = as_new(usual_entries())
  keep_ids_used(edit undone, shown)
  keep_ids_used(edit opened, shown)
  expect undone.next_id == 99 and opened.next_id == usual_entries().next_id
}
