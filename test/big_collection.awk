# Starts a journal with 100 series of 50 boxes of 20 folders: s0 to s99, b0 to b4999 and f0 to f99999.
BEGIN {
  printf "{\"type\":\"agreement\",\"collection\":\"all\",\"term_ends\":\"2040-01-01\","
  print "\"notice_days\":90,\"percent_off_per_year\":5}"
  for (f = 0; f < 100000; f++) {
    s = int(f / 1000)
    b = int(f / 20)
    if (f % 1000 == 0) printf "{\"type\":\"series\",\"id\":\"s%d\",\"parent\":\"all\"}\n", s
    if (f % 20 == 0) printf "{\"type\":\"box\",\"id\":\"b%d\",\"parent\":\"s%d\"}\n", b, s
    printf "{\"type\":\"folder\",\"id\":\"f%d\",\"parent\":\"b%d\",\"pages\":10,", f, b
    print "\"received\":\"2015-01-01\",\"tenure\":\"deposit\"}"
  }
}
