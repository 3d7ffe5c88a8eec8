// Whether a grant can spare folders that are handed over before their release dates.
part of grants

// Whether the grant would have to be repaid if the `waiting` folders left on `date`.
internal fn Pledge.forbids_handover(
  self,
  waiting: Map<Text, Date>,
  date: Date,
  collection: Collection,
) -> Bool {
  kept_pages = @folders.sum(item => {
    is_lost = @leaves_early(item.folder, waiting, date, collection)
    if @covers(item.folder, collection) and not is_lost { Int(item.pages) } else { 0 }
  })

  not @grant.is_satisfied(kept_pages, @covered_pages(collection)) and @folders.any(item => {
    @covers(item.folder, collection)
      and @leaves_early(item.folder, waiting, date, collection)
      and collection.withdrawn[item.folder].bill >= @bills_before
  })
}

fn Pledge.leaves_early(
  self,
  folder: Str,
  waiting: Map<Text, Date>,
  date: Date,
  collection: Collection,
) -> Bool {
  if waiting.has(folder) { date < @grant.ends } else { @has_lost(folder, collection) }
}
