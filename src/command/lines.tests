// Journal lines, as an archivist would write them. They're spelled out here, and not encoded from
// the program's own types, so that a change to the format fails the tests.

pub fn box(id: Str, parent: Str) -> Text {
  """
    \{"type":"box","id":"{id}","parent":"{parent}"\}
    """
}

pub fn folder(id: Str, parent: Str, pages: Int, received: Str, tenure: Str = "deposit") -> Text {
  """
    \{"type":"folder","id":"{id}","parent":"{parent}","pages":{pages},"received":"{received}","tenure":"{tenure}"\}
    """
}

pub fn gift(part: Str) -> Text {
  """
    \{"type":"gift","part":"{part}"\}
    """
}

pub fn opening(part: Str, date: Str) -> Text {
  """
    \{"type":"opening","part":"{part}","date":"{date}"\}
    """
}

pub fn work(id: Str, part: Str, date: Str, cost: Str, paid_by: Str? = none) -> Text {
  funding = if paid_by is some(grant_id) { ",\"paid_by\":\"{grant_id}\"" } else { "" }
  """
    \{"type":"work","id":"{id}","part":"{part}","kind":"conservation","date":"{date}","cost":{cost}{funding}\}
    """
}

pub fn grant(
  id: Str,
  part: Str,
  amount: Int = 800,
  keep_percent: Int = 75,
  awarded: Str = "2025-01-01",
  ends: Str = "2033-01-01",
) -> Text {
  """
    \{"type":"grant","id":"{id}","part":"{part}","amount":{amount},"awarded":"{awarded}","ends":"{ends}","keep_percent":{keep_percent}\}
    """
}

pub fn handover(part: Str, date: Str) -> Text {
  """
    \{"type":"handover","part":"{part}","date":"{date}"\}
    """
}
