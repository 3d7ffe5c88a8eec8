# Functions that print journal lines. Parameters after a wide gap are local variables.

function quoted(text) { return "\"" text "\"" }
function line(type, fields) { print "{\"type\":" quoted(type) "," fields "}" }

function agreement(notice_days) {
  line("agreement", "\"collection\":\"all\",\"term_ends\":\"2040-01-01\",\"notice_days\":" notice_days \
    ",\"percent_off_per_year\":5")
}

function part(type, id, parent, more) { line(type, "\"id\":" quoted(id) ",\"parent\":" quoted(parent) more) }
function series(id, parent) { part("series", id, parent, "") }
function box(id, parent) { part("box", id, parent, "") }

# A deposit, which was received before the work and the grants below unless a day is given.
function folder(id, parent, pages, received) {
  part("folder", id, parent, ",\"pages\":" pages ",\"received\":" quoted(received ? received : "2015-01-01") \
    ",\"tenure\":\"deposit\"")
}

function work(id, part_id, cost) {
  line("work", "\"id\":" quoted(id) ",\"part\":" quoted(part_id) \
    ",\"kind\":\"cataloging\",\"date\":\"2016-01-01\",\"cost\":" cost)
}

function grant(id, part_id, amount, keep_percent, ends) {
  line("grant", "\"id\":" quoted(id) ",\"part\":" quoted(part_id) ",\"amount\":" amount \
    ",\"awarded\":\"2016-01-01\",\"ends\":" quoted(ends) ",\"keep_percent\":" keep_percent)
}

function handover(part_id, date) { line("handover", "\"part\":" quoted(part_id) ",\"date\":" quoted(date)) }

# The bill for one folder that's requested on 2027-01-08. `choice` is repay or wait. `charges` and `checks`
# are the members of JSON objects.
function bill(id, choice, released, charges, checks, total) {
  line("withdrawal", "\"request\":{\"date\":\"2027-01-08\",\"parts\":[" quoted(id) "],\"grants\":" quoted(choice) \
    "},\"releases\":{" quoted(id) ":{\"date\":" quoted(released) "}},\"gifts\":[],\"charges\":{" charges \
    "},\"grants\":{" checks "},\"total\":" total)
}

# The credit note for folders that were requested on 2027-01-08. `ids` has spaces between them.
function note(ids, date, credits, total, balance,    count, id, at, parts, called_off) {
  count = split(ids, id)
  for (at = 1; at <= count; at++) {
    parts = parts (at > 1 ? "," : "") quoted(id[at])
    called_off = called_off (at > 1 ? "," : "") quoted(id[at]) ":\"2027-01-08\""
  }

  line("cancellation", "\"cancellation\":{\"date\":" quoted(date) ",\"parts\":[" parts "]},\"called_off\":{" \
    called_off "},\"released\":{},\"credits\":{" credits "},\"grants\":{},\"total\":" total ",\"balance\":" balance)
}

# Starts a journal with 100 series of 50 boxes of 20 folders: s0 to s99, b0 to b4999 and f0 to f99999.
function big_collection(    f) {
  agreement(90)
  for (f = 0; f < 100000; f++) {
    if (f % 1000 == 0) series("s" f / 1000, "all")
    if (f % 20 == 0) box("b" f / 20, "s" int(f / 1000))
    folder("f" f, "b" int(f / 20), 10)
  }
}
