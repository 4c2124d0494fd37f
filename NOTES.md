# Notes

## Open questions
- **Does "removing any one closure frees it" count the requests outside the set?** It can't always: a
  train may be blocked twice over, and then no set would qualify. So a blocking set is judged with
  only its own requests in force.
- **Does a diversion have to make the planned stops?** The spec names only electrification and delay,
  so it doesn't. A train is stranded only if it can't reach its last station in time.
- **Which date does a window of 01:00 to 04:00 carry?** The date on which it starts, and not that of
  the evening before.
- **May a train wait, or reverse?** Yes, at any station. Trains don't compete for track or platforms.

## Rules that must always hold
1. A diversion never has a train on a section while that section is closed.
2. A diversion never sends an electric train onto unwired track.
3. A diversion can be driven: it joins up, doesn't leave early, and arrives within the allowed delay.
4. Each blocking set really strands its train: no route at all is left.
5. Nobody is blamed needlessly: take any one request out of a blocking set, and the rest let the train through.
6. No train whose plan runs into a closure is left off the list.
7. A window means what the crew wrote: a date that doesn't exist is refused, and a window that
   crosses midnight ends the next morning.
