// The one way in which the library fails. A call that's refused changes nothing.

pub type Refusal =
  | unknown_part(Text)
  | duplicate_id(Text)
  | misplaced(part: Text, parent: Text)
  | nothing_held(part: Text)
  | too_many_pages

pub Refusal is Shown {
  fn text(self) -> Text {
    match self {
      :unknown_part(id) => "the collection has no series, box or folder \"{id}\""
      :duplicate_id(id) => "the id \"{id}\" is already in use"
      :misplaced(part, parent) =>
        "\"{part}\" can't go in \"{parent}\": a box holds only folders, and a folder only pages"
      :nothing_held(part) => "the archive holds no papers in \"{part}\""
      :too_many_pages => "the collection has more pages than can be counted"
    }
  }
}
