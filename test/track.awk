# Fifty wired lines of sixty stations, with unwired links between neighboring lines.
BEGIN {
  print "section,from,to,minutes,wired"
  for (y = 0; y < 50; y++) for (x = 0; x < 60; x++) {
    if (x < 59) printf "line%d.%d,%d.%d,%d.%d,5,yes\n", y, x, y, x, y, x + 1
    if (y < 49) printf "link%d.%d,%d.%d,%d.%d,5,no\n", y, x, y, x, y + 1, x
  }
}
