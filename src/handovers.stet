// Whether a grant can spare folders that are handed over before their release dates.
part of grants

// Whether the grant would have to be repaid if the `waiting` folders left on `date`.
internal fn Pledge.forbids_handover(
  self,
  waiting: Map<Text, Date>,
  date: Date,
  collection: Collection,
) -> Bool {
  claim every after: Map<Text, Departure> {
    if is_brought_forward(after, collection.withdrawn, waiting, date) {
      result == @is_broken(after)
    }
  }

  kept_pages = @folders.sum(item => {
    is_lost = @leaves_early(item.folder, waiting, date, collection)
    if @covers(item.folder, collection) and not is_lost { Int(item.pages) } else { 0 }
  })

  prove every after: Map<Text, Departure> {
    if is_brought_forward(after, collection.withdrawn, waiting, date) {
      @on_shelf(after) == kept_pages and @promised(after) == @promised(collection.withdrawn)
    }
  }

  not @grant.is_satisfied(kept_pages, @covered_pages(collection)) and @folders.any(item => {
    @covers(item.folder, collection)
      and @leaves_early(item.folder, waiting, date, collection)
      and collection.withdrawn[item.folder].bill >= @bills_before
  })
}

fn Pledge.leaves_early(
  self,
  folder: Str,
  waiting: Map<Text, Date>,
  date: Date,
  collection: Collection,
) -> Bool {
  if waiting.has(folder) { date < @grant.ends } else { @has_lost(folder, collection) }
}

// Papers that leave sooner never mend a grant, and only harm one that ends between the two dates.
pub proof fn a_handover_only_harms_a_grant(
  pledge: Pledge,
  was_repaid: Bool,
  waiting: Map<Text, Date>,
  date: Date,
  before: Map<Text, Departure>,
  after: Map<Text, Departure>,
) {
  require pledge.is_settled(before, was_repaid), is_brought_forward(after, before, waiting, date)

  spec ends_meanwhile = any _, due in waiting { date < pledge.grant.ends <= due }

  claim if was_repaid or not ends_meanwhile { pledge.is_broken(after) == was_repaid }
  claim pledge.is_settled(after, pledge.is_broken(after))

  prove pledge.promised(after) == pledge.promised(before)
  prove pledge.on_shelf(after) <= pledge.on_shelf(before)
  if not ends_meanwhile { prove pledge.on_shelf(after) == pledge.on_shelf(before) }
}
