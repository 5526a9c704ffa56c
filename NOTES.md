# Notes

## Rules that must always hold
1. Copying never stops anyone from renting a bike. Only the installation takes a bike out of
   service, and only once the bike has every chunk.
2. An installation never begins if it would leave its station below its minimum of available bikes,
   counting only those whose reports in that listing could be read.
3. A transfer carries on from the chunk count that the bike itself reported, at whatever station.
4. A late message from a previous station never changes where a bike is.
5. A station never feeds more bikes at once than it has slots, and a free slot goes to the bike
   that's closest to done, unless that one has to rest or give way.
6. The final list has each bike of the fleet exactly once, and calls it updated only if its lock
   reported that it runs the new software.
7. An unreadable report or a lower serial never changes what's known of any bike.
8. However many bikes' chunks keep coming to nothing, or their orders keep being refused, a sound
   bike at their station gets its turn.
9. With a `rollout`, until `rides` bikes are proven, the worker never has more than `trial` of the
   fleet's bikes begin installing, whatever answers are late or lost, and however often it crashes.
10. With a `rollout`, no order takes the pending bikes above `at_once`, and none is chosen once
    `halt_after` bikes have failed.
11. A bike whose believed reports keep coming, less than `lost_after` seconds apart, is never given
    up on.
12. Giving up on a bike never changes its entry in the list.
13. A bike that has failed never becomes proven, and one that's already proven stays so. But a crash
    can lose a failure that isn't saved yet, and that bike can then become proven.
14. Once an ordered bike is seen installing, it isn't ordered there again in that run, unless it has
    left or been a workshop bike.

## Other rules

### Sparing a bike
- A listed bike counts toward a station's minimum only if its newest report is from that station and
  says that it's available. A bike from outside the fleet counts in the same way, and is otherwise
  ignored. That includes one that was taken out of the campaign file between runs.
- On top of the minimum, a station keeps the rentals that it expects during an installation, rounded
  up, at the rate of the busiest hour that the installation could touch. So any rate above 0 keeps
  at least one more bike. The rates are the same on weekdays and at weekends.
- Rule 14's *bar* goes by believed reports, with or without a `rollout`. An order counts for it even
  if it was refused, or was in an earlier run. A bike has left once a listing of that station
  doesn't name it, or it's believed at another.

### Resting and giving way
- A bike whose chunk or order comes to nothing has had a *setback*, and rests at that station for 2
  seconds, doubling up to 5 minutes. A 409 is a setback, from the moment that it came, only if the
  next successful listing has the revision that the order named. Otherwise the bike can be chosen
  from that listing, which comes after the usual pause. An idle station notices that a rest is over
  at its next listing. Chunks and orders have separate counts. Both start afresh once a listing
  shows that the bike left, and that of chunks also when one arrives, or ends with the bike no
  longer copying there.
- Installations go in the order of the listing, and so do transfers that are level. But a bike with
  three or more setbacks gives way to those with fewer. And one whose last three orders there were
  refused, whatever the revisions, gives way to the ready bikes that have had fewer orders there
  since they docked. Where the two disagree, the refusals decide.

### Answers and listings
- An answer to a chunk or an order that names another bike is logged, and otherwise ignored.
- A chunk that the station doesn't answer keeps its slot until a listing shows that it has arrived
  or that its bike has left. That wait is at most a minute after a timeout or a 504, and 10 seconds
  after a lost connection, a 502 or an answer that can't be read.
- A station that can't be listed gets no chunks or orders until it can. It's tried until the end.
- A bike whose report can't be read isn't taken to have left, so long as its id can be. It keeps its
  rests, and its unanswered chunk keeps its slot.
- A station can hold a bike for repair, or release it, without its serial changing. So a report from
  the same station with the same serial is believed, unless a hold outlasts it as README.md says.

### The list
- A workshop bike is one that's held for repair, whose installation failed, or whose lock reports an
  impossible chunk count. One that already runs the new software is listed as updated.
- A partial bike is any that was seen and is neither updated nor a workshop bike, even with no
  chunks or in the middle of its installation.
- A bike that runs any other software gets the update, even if that software is newer.

### Rollouts
- A bike is pending from when an order is chosen for it, until it's given up on, each of its orders
  has got a 409, or it's reported as not installing, by another station or in a listing with another
  revision. It's tried from the same moment and for good, unless each order got a 409, or such a
  report showed its serial unchanged. Those free its place in the trial even after it's given up on,
  and a 409 does so even after it's reported elsewhere.
- To be proven, a bike has to be at another station than that of its last order. A refused order can
  be its last, but a dropped one can't.
- A bike has failed, for good, once it would be listed as `the installation failed`, even if this
  worker never ordered it. Coming out held or without the new software counts only if it was first
  seen installing while pending or lost. That goes by its status, whatever software it reports, and
  a report of it that comes too late to be believed doesn't count.
- The counts are kept even by a run with no `rollout`. A state that was saved before there were
  rollouts has no tried bikes, though it can have failed ones.
- A bike that's taken out of the fleet stops counting for the rollout. What becomes of its orders is
  still followed, and it counts again if it's put back. It isn't given up on while it's out.
- A pending bike is lost once `lost_after` has passed in this run with no believed report of it, and
  no order chosen for it. Lost bikes are looked for once a second, in every phase, and one that's
  heard of before that look is spared. Giving up *writes off* the bike's orders, so only a new one
  makes it pending again. If it turns up, its reports are judged as before.
- The phase is judged after a whole listing. A halted run in which every bike is updated exits with
  0.

### Saving and starting
- The state is saved every 30 seconds, at the end, and for each order that's chosen in `trial`, even
  if its bike is already tried. A failure is saved at once only in `trial` or at a halt, and a halt
  is logged once its save has been tried. Saves run one at a time, so a large trial goes at the
  disk's pace.
- A trial's order is dropped if its save fails. It's also dropped, with no line in the log, if by
  the end of that save the campaign is too near its end, more bikes have to be kept for riders or it
  has been written off. It's still sent if the rollout has halted meanwhile.
- After a crash, each bike is as the last save had it, until it's seen again. So an open rollout can
  be back in `trial`, a lost bike can be pending again, and an order that was saved but never sent
  keeps its place. If the crash lost a bike's order, its being seen installing or its failure, it
  fails only if its lock still says so.
- A state folder serves one piece of software, and one worker at a time. The campaign file can be
  changed between runs. A run after `ends_at` just prints the list again.
- An id is one word with no slash, and isn't `.` or `..`. A `rollout` of null is refused.

### The log
- An order is logged as installing only if its answer reports the bike as `installing`.
- A failure is logged when a report first makes a bike of the fleet count as failed, with that
  report's station, and with or without a `rollout`. Giving up is logged as
  `quay: giving up on "b2"`, with the station of the bike's last order.
- Each save that fails is logged, except that those for orders share one line until a save works.
- An unreadable report is logged once, and again only after a listing without that trouble, even if
  the reason changes. Reports with no readable id share one line.
- A bike's refusals at a station are logged once, at the third 404 for a chunk or 409 for an order
  in a row. Any other result of such a request ends that streak, and so does a listing without the
  bike.
- A low serial of one of the fleet's bikes is logged once, at the third listing in a row. An
  unreadable report ends that streak. A listing that fails or is refused neither adds to nor ends
  any streak.
