# The Hale family papers. Add new lines at the end.
{"type":"agreement","collection":"hale","title":"Hale family papers","term_ends":"2040-01-01","notice_days":90,"percent_off_per_year":5}

{"type":"series","id":"letters","parent":"hale","title":"Correspondence"}
{"type":"series","id":"war","parent":"letters","title":"Wartime letters"}
{"type":"box","id":"box-1","parent":"war"}
{"type":"folder","id":"edith","parent":"box-1","title":"Edith to Tom, 1915-18","pages":120,"received":"2015-01-12","tenure":"deposit"}
{"type":"folder","id":"tom","parent":"box-1","title":"Tom to Edith, 1915-17","pages":80,"received":"2015-01-12","tenure":"deposit"}
{"type":"box","id":"box-2","parent":"letters"}
{"type":"folder","id":"mill","parent":"box-2","title":"Letters about the mill","pages":100,"received":"2015-01-12","tenure":"gift"}
{"type":"series","id":"diaries","parent":"hale","title":"Diaries"}
{"type":"folder","id":"diary-1920","parent":"diaries","title":"Edith's diary, 1920","pages":200,"received":"2015-01-12","tenure":"deposit"}
{"type":"folder","id":"diary-1921","parent":"diaries","title":"Edith's diary, 1921","pages":200,"received":"2015-01-12","tenure":"deposit"}

{"type":"work","id":"survey","part":"hale","kind":"cataloging","date":"2015-06-01","cost":1400}
{"type":"work","id":"listing","part":"letters","kind":"cataloging","date":"2016-03-01","cost":1000}
{"type":"opening","part":"letters","date":"2017-01-01"}
{"type":"gift","part":"diary-1921"}
{"type":"grant","id":"heritage","part":"letters","amount":2500,"awarded":"2021-04-01","ends":"2031-04-01","keep_percent":60}
{"type":"work","id":"repairs","part":"box-1","kind":"conservation","date":"2022-02-01","cost":2500,"paid_by":"heritage"}
