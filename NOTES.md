# Notes

## Open questions about the spec
- **Should every failure be saved at once?** Rule 13 isn't limited to one run, but a crash can lose a
  failure. For now one is saved at once only in `trial`, or if it halts the rollout, so that an open
  rollout still needs no disk. Any other waits up to 30 seconds.
- **Should a run wait for its last bike to come out?** If a lock reports the new software while it's
  still installing, the run can end with 0 before that bike is seen to come out held for repair. For now
  it still ends as soon as every bike is updated.

## Rules that must always hold
1. Copying never stops anyone from renting a bike. Only the installation takes a bike out of
   service, and only once the bike has every chunk.
2. An installation never begins if it would leave its station below its minimum of available bikes,
   counting only those whose reports in that listing could be read.
3. A transfer carries on from the chunk count that the bike itself reported, at whatever station.
4. A late message from a previous station never changes where a bike is.
5. A station never feeds more bikes at once than it has slots, and a free slot goes to the bike
   that's closest to done. But one whose last three or more chunks there came to nothing goes behind
   the waiting bikes that have had fewer do so in a row.
6. The final list has each bike of the fleet exactly once, and calls it updated only if its lock
   reported that it runs the new software.
7. An unreadable report or a lower serial never changes what's known of any bike.
8. A bike that a station keeps refusing, with no change of revision, doesn't keep the others waiting.
9. With a `rollout`, until `rides` bikes are proven, the worker never has more than `trial` of the
   fleet's bikes begin installing, whatever answers are late or lost, and however often it crashes.
10. With a `rollout`, no order takes the pending bikes above `at_once`, and none is chosen once
    `halt_after` bikes have failed.
11. A bike whose believed reports keep coming, less than `lost_after` seconds apart, is never given up
    on.
12. Giving up on a bike never changes its entry in the list.
13. A bike that has failed never becomes proven. One that's already proven stays so.
14. Once an ordered bike is seen installing, it isn't ordered there again in that run, unless it has
    left or been a workshop bike.
15. However many bikes' chunks keep coming to nothing, a sound bike at their station gets its turn.

## Other rules
- The stations are the last guard of their revisions and their slots, as PROTOCOL.md says.
- A station's expected rentals are the same on weekdays and at weekends.
- On top of the minimum, a station keeps the rentals that it expects during an installation, rounded
  up, at the rate of the busiest hour that the installation could touch. So any rate above 0 keeps at
  least one more bike.
- No installation is ordered in the last `install_seconds` + `poll_seconds` + 10 seconds of the
  campaign, since its result might not be seen.
- A station's installations go in the order of its listing, and so do transfers that are level. But
  once a bike has rested for three orders, it goes behind those that have rested for fewer.
- A bike whose last three orders at a station were refused, whatever the revisions, goes behind the
  ready ones that have had fewer orders come to nothing there since they docked, for any reason. Where
  this and the last rule disagree, this one wins. A bike that's resting, or that the rollout or rule
  14 holds back, isn't ready.
- A bike whose chunk or order comes to nothing rests at that station for 2 seconds, doubling up to 5
  minutes, while others take its turn. An idle station only notices that a rest is over at its next
  listing. The bike starts afresh once a listing has shown that it left.
- A bike's count of chunks that came to nothing starts afresh when its rests do. That's also when a
  chunk arrives, or ends with the bike no longer copying at that station.
- After a 409, if the station's next successful listing has a different revision from the one that the
  order named, the bike doesn't rest for it, and it doesn't lengthen later rests. The bike can be
  chosen from that listing, which comes after the usual pause. Otherwise it rests from the 409 on.
- Rule 14 goes by believed reports. An order counts for it even if it was refused, or was in an earlier
  run. A bike has left once a listing of that station doesn't name it, or it's believed at another.
- An answer to a chunk or an order that names another bike is logged, and otherwise ignored.
- An order is logged as installing only if its answer reports the bike as `installing`.
- A chunk that the station doesn't answer keeps its slot until a listing shows that it has arrived or
  that its bike has left. That wait is at most a minute after a timeout or a 504, and 10 seconds after
  a lost connection, a 502 or an answer that can't be read.
- A station that can't be listed gets no chunks or orders until it can. It's tried until the end.
- A report that can't be read is left out, and the rest of its listing is used. Its bike is sent
  nothing at that station until it's listed readably again. If its id can be read, the bike isn't
  taken to have left, so it keeps its rests, and its unanswered chunk keeps its slot.
- A listing that fails or is refused neither adds to nor ends a run of unreadable reports, refusals or
  low serials. An unreadable report ends its bike's run of low serials.
- A workshop bike is one that's held for repair, whose installation failed, or whose lock reports an
  impossible chunk count. It's sent nothing until it reports otherwise. One that already runs the new
  software is listed as updated.
- A station can hold a bike for repair, or release it, without its serial changing. If two such
  reports cross, so that either could be the newer, the hold stays until a later look shows the
  release or the bike docks again. README.md says which listings can't show one.
- A partial bike is any other that was seen and isn't known to be updated, even with no chunks or in
  the middle of its installation. The list gives each bike as it was last reported.
- A bike that runs any other software is updated, even if that software is newer.
- A listed bike counts toward a station's minimum only if its newest report is from that station and
  says that it's available.
- A bike from outside the fleet counts toward a station's minimum in the same way, and is otherwise
  ignored. That includes one that was taken out of the campaign file between runs.
- A bike that's taken out of the fleet stops counting for the rollout. What becomes of its orders is
  still followed, and it counts again if it's put back. It isn't given up on while it's out.
- A bike that's listed as `the installation failed` has failed even if this worker never ordered it,
  or the state was saved before there were rollouts. Such a state has no tried bikes.
- For the rollout, a bike is installing if its status says so, whatever software it reports.
- A 409 frees its bike's place in the trial even if the bike has been reported elsewhere meanwhile.
  A refused order can still be a bike's last order, but a dropped one can't.
- Every order that's chosen in `trial` has its own save, even if its bike is already tried. It's
  dropped, with no line in the log, if by the end of that save the campaign is too near its end, more
  bikes have to be kept for riders or it has been written off. It's still sent if the rollout has halted
  meanwhile.
- An order that's written off still frees its bike's place in the trial if it gets a 409, or a later
  report shows that it never began.
- A lost bike keeps its place in the trial. One that's first seen installing after it was given up on
  is judged by how it comes out, like any other.
- Lost bikes are looked for once a second, in every phase. One that's heard of again before that look
  isn't given up on.
- The phase is judged after a whole listing. A halt is logged once its save has been tried.
- A halted run in which every bike is updated exits with 0. A `rollout` of null is refused.
- The state is saved every 30 seconds and at the end, as well as when a rollout calls for it. Only the
  saves for orders share one line in the log when they fail. After a crash, a bike that was only seen
  since the last save is listed as it was before, until it's seen again.
- A state folder serves one piece of software, and one worker at a time. The campaign file can be
  changed between runs. A run after `ends_at` just prints the list again.
- An id is one word with no slash, and isn't `.` or `..`.
