import ./samples { day, folder }

// The folders aren't added in shelf order.
fn letters() -> Collection {
  var collection = Collection.new("hale")
  collection.add_series(Container { id: "letters", parent: "hale" })
  collection.add_series(Container { id: "war", parent: "letters" })
  collection.add_box(Container { id: "box", parent: "war" })
  collection.add_folder(folder("a", "box", 10))
  collection.add_folder(folder("c", "letters", 30, :gift))
  collection.add_folder(folder("b", "box", 20))
  collection
}

fn ids(folders: [Folder]) -> List<Text> { folders.map(each_folder => Text(each_folder.id)) }

test "a part's folders are listed in shelf order" {
  collection = letters()
  expect ids(collection.folders_in(each("hale", "letters"))) == ["a", "b", "c"]
  expect ids(collection.folders_in("war")) == ["a", "b"]
  expect ids(collection.folders_in("b")) == ["b"]
  expect collection.folders_in("x") fails :unknown_part("x")
}

test "a part is in itself and in each part above it" {
  tree = letters().tree
  expect tree.around("b").keys() == ["b", "box", "war", "letters", "hale"]
  expect tree.around("hale").keys() == ["hale"]
}

test "a part that doesn't fit is refused, and changes nothing" {
  var collection = letters()
  expect collection.add_box(Container { id: "a", parent: "war" }) fails :duplicate_id("a")
  expect collection.add_box(Container { id: "x", parent: "x" }) fails :unknown_part("x")
  expect collection.add_box(Container { id: "x", parent: "box" }) fails :misplaced("x", "box")
  expect collection.add_series(Container { id: "x", parent: "box" }) fails :misplaced("x", "box")
  expect collection.add_folder(folder("x", "a", 1)) fails :misplaced("x", "a")
  expect collection.add_folder(folder("x", "box", Int.max_value())) fails :too_many_pages
  expect collection == letters()
}

test "a gift covers what its part holds, and not what's deposited there later" {
  var collection = letters()
  collection.give("war")
  collection.add_folder(folder("d", "box", 5))
  expect collection.gifts.keys() == ["c", "a", "b"]
}

test "an empty box can't be given" {
  var collection = letters()
  collection.add_box(Container { id: "empty", parent: "hale" })
  expect collection.give("empty") fails :nothing_held("empty")
}

test "series can be nested very deeply" {
  var collection = Collection.new("0")
  for depth in 1..=20_000 {
    collection.add_series(Container { id: "{depth}", parent: "{depth - 1}" })
  }

  collection.add_folder(folder("a", "20000", 1))
  expect ids(collection.folders_in("0")) == ["a"]
  expect collection.tree.around("a").size == 20_002
}

fn move(id: Text, departure: Departure?) -> Moves { Map.of_pairs([(id, departure)]) }

// "a" leaves in 2021 and "b" in 2025.
fn with_box_requested() -> Collection {
  var collection = letters()
  for bill, (id, released) in [("a", "2021-01-01"), ("b", "2025-01-01")] {
    departure = Departure { requested: day("2020-01-01"), released: day(released), bill }
    collection.apply(move(id, departure))
  }

  collection
}

test "a cancellation finds each requested folder once, in the order asked for" {
  requested = with_box_requested().requested_in(["b", "hale", "box"], day("2024-12-31"))
  expect requested.map((id, gone) => "{id} {gone.released} {gone.bill}")
    == ["b 2025-01-01 1", "a 2021-01-01 0"]
}

test "a cancellation is refused for the first part that has nothing waiting" {
  collection = with_box_requested()
  date = day("2021-01-01")
  expect collection.requested_in([], date) fails :empty_request
  expect collection.requested_in(["b", "x", "a"], date) fails :unknown_part("x")
  expect collection.requested_in(["b", "a", "c"], date) fails :already_released_by("a", date)
  expect collection.requested_in(["b", "c", "a"], date) fails :nothing_waiting("c")

  later = day("2025-01-01")
  expect collection.requested_in(["letters"], later) fails :already_released_by("letters", later)
}

test "a folder that's put back is as if it had never been requested" {
  var collection = with_box_requested()
  collection.apply(move("a", none))
  expect collection.can_withdraw("a") and not collection.can_withdraw("b")
  collection.apply(move("b", none))
  expect collection == letters()
}
