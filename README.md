# lock-update
Updates the locks on a fixed fleet of shared bikes while riders keep taking them away. It watches
every station at once, sends numbered chunks to the docked bikes that are closest to done, and carries
on each transfer wherever the bike turns up. It orders the final installation only when the station
can spare the bike. At the campaign's end it lists the updated, partial, unseen and workshop bikes.

## Running it
To build it, and watch it update a made-up city for 40 seconds (this needs Python 3.10):

    stet build
    python3 demo/city.py tmp/main

Real stations are reached through one gateway, which [PROTOCOL.md](PROTOCOL.md) describes:

    export STATIONS_URL=https://stations.example STATIONS_TOKEN=your-token
    tmp/main demo/campaign.json lock.bin state

`lock.bin` is the new software, and `state` is a folder that keeps what's known of the bikes between
runs. [demo/campaign.json](demo/campaign.json) shows a campaign's fields:

| Field | Meaning |
|-|-|
| `ends_at` | When the campaign ends. It ends sooner once every bike is updated. |
| `time_zone` | The city's time zone. |
| `install_seconds` | How long an installation keeps a bike out of service, from 1 to 3,600. |
| `poll_seconds` | The pause between two looks at a station. The default is 5. |
| `fleet` | The bikes' ids. |
| `stations` | For each, its `id`, the `slots` that it can feed at once, its `minimum` of available bikes, and optionally the `rentals_per_hour` that it expects in each of the day's 24 hours. |
| `rollout` | Optional limits, to [try the software on a few bikes first](#trying-a-few-bikes-first). |

Installations and trouble are logged on standard error. The list goes to standard output:

    updated (1)
      b1
    partial (1)
      b2: 4 of 10 chunks, last at park
    unseen (1)
      b3
    workshop (1)
      b4: the installation failed, last at quay

The exit code is 0 if every bike is updated, 1 if some aren't, 2 if it couldn't start, and 3 if the
state or the list couldn't be written. A halted rollout gets 4 in place of 1. Ctrl-C or SIGTERM stops
it with the list so far, and the same command carries on.

## Trying a few bikes first
    "rollout": {"trial": 10, "rides": 5, "at_once": 20, "halt_after": 3}

This tries at most 10 bikes until 5 are proven, never has more than 20 pending, and chooses no more
orders once 3 have failed. All four are whole numbers of at least 1, and `rides` is at most `trial`.
Copying and watching go on throughout.

| A bike is | When |
|-|-|
| pending | From when an order is chosen for it, until it's given up on, each of its orders has got a 409, or it's reported as not installing, by another station or in a listing with another revision. |
| tried | From the same moment and for good, unless each order got a 409, or such a report showed its serial unchanged. |
| proven | For good, once it's tried, and is reported available with the new software at another station than that of its last order, unless it has already failed. |
| failed | For good, once it would be listed as `the installation failed`, or it's seen installing while pending (or given up on) and comes out without the new software, or held for repair. |

**The worker can't tell why a bike is held.** One that's held for a flat tire before it's reported out
of its installation has failed, and one that's held for a faulty lock after that hasn't. Either is
listed as updated if it runs the new software.

Only the fleet's bikes count. All this is kept in the state folder, even by a run with no `rollout`.
The phase is `halted` if `halt_after` bikes have failed, or else `open` if `rides` are proven, or else
`trial`. It's logged at the start and whenever it changes, and is the list's last line:

    rollout: open, 40 tried, 2 pending, 7 proven, 1 failed

### Giving up on a quiet bike
A station's outage can leave its bikes pending, and so hold up the whole city. To prevent that, add
`"lost_after": 600` to `rollout`, in whole seconds from 1 to 86,400. A pending bike is lost once that
long has passed in this run with no believed report of it, and no order chosen for it. Within 2 seconds
the worker writes off its orders and logs `quay: giving up on "b2"`, with the station of its last order.
Without `lost_after`, no bike is given up on.

A lost bike is no longer pending, and only a new order makes it so again. It hasn't failed, it's still
tried, and its entry in the list stays as it was. If it turns up, its reports are judged as before.

**A lost bike may still be installing,** so more than `at_once` can be out of service, and software
that silences its locks doesn't halt the rollout. Choose a time well above `install_seconds`, and above
`poll_seconds` plus the 20 seconds that an order and a listing can take.

### What a crash can lose
In `trial`, each order is saved before it's sent. If that fails, the order is dropped, and
`can't save the state: REASON` is logged for it once, until a save works. These saves take turns, so
a trial of thousands goes at the disk's pace. The state is also saved when a bike fails in `trial`, at
a halt, every 30 seconds and at the end. A crash loses what happened since the last save that worked:

- **Orders sent while `open`, or with no `rollout`.** Their bikes aren't counted as tried or pending,
  so more than `at_once` can be installing after the restart. Such a bike fails only if its lock
  reports that the installation failed.
- **Proofs.** The rollout can be back in `trial` until those bikes are again seen away from the
  stations of their orders.
- **Failures,** and a halt whose save failed or hadn't finished. A failure is counted and logged
  again if the bike is still reported as failed. It may not be if the bike has been held, repaired or
  taken away, and then that bike can still become proven.
- **That a bike was seen installing.** If it has come out by the restart, even held for repair or
  without the new software, it too fails only if its lock says so.
- **That a bike was given up on.** It's pending again, and its `lost_after` starts afresh.

An order that was saved and never sent keeps its place, like one that got no answer.

### When a rollout is stuck
Stop the worker, change the campaign and run it again with the same state folder. A new folder would
forget every count, and start another trial.

| It's stuck | Because | What to do |
|-|-|-|
| in `trial`, with `trial` bikes tried | Too few have been ridden to another station. | Have the updated ones ridden there. Don't carry them, since that would count too. |
| the same | Too few are left that could be, as the rest have failed or gone. | Raise `trial`, or lower `rides`. `lost_after` frees no place in a trial. |
| with `at_once` bikes pending | A station went silent, or a bike left before its result was seen. | Set or lower `lost_after`. Or find the bikes, by the log's lines about installing, and dock them at a station that answers. |
| the same | An installation never ended, and its bike is still listed, so `lost_after` doesn't apply. | Take the bike out of `fleet`, or raise `at_once`. Holding a bike for repair in the middle of its installation fails it. |
| the same | A station's orders get no confirmation. | Mend the station. A change of its revision frees the places, but its bikes can then be ordered again. Making them unavailable frees the places and prevents that. |
| `halted` | `halt_after` bikes have failed, and repairs don't undo that. | If the software is sound, raise `halt_after`. Other software needs a new state folder. |

## When a bike is stuck
`quay: "b2" has failed` is logged when a report first makes a bike of the fleet count as
[failed](#trying-a-few-bikes-first), with that report's station, whether or not there's a `rollout`.

Once a bike is seen installing at a station after an order there, it is *barred*. With or without
a `rollout`, it isn't ordered there again in that run until a listing shows that it left, or it has been
a workshop bike. To try it again, move it, hold it for repair and release it, or restart the worker.
A bike whose order isn't confirmed, and that comes out before the next listing, is never seen installing.
It can be ordered again after a rest, and fails only if its lock says so.

`quay: can't read the report of "v1": REASON` means that this report was left out of the station's
listing. It's logged once, and again only after a listing of that station without that trouble, even
if the reason changes. Reports with no readable id share one line, `quay: can't read a report: REASON`.

`quay: keeps refusing chunks for "b2"` and `quay: keeps refusing orders for "b1"` are logged at the
third 404 or 409 in a row for that bike at that station, whatever the revisions. The worker goes on
trying, but first orders the bikes that have had fewer orders come to nothing. Each run of refusals is
logged once. It ends when such a request to that station has any other result, or that station's
listing shows that the bike left.

When the answer to a chunk or an order shows a bike held for repair, a listing doesn't end that hold if
it has the same serial, and the revision that the station last gave before that request was sent.
**Any other listing that's behind can still end it,** since revisions can't be put in order. That's one
that was made between that revision and the hold, or any after a restart. If the bike is fetched before
a fresh listing, it can be sent more requests and be missing from the workshop list.

`park: ignoring "b1", whose serial 1 is below 50` is logged when three successful listings in a row
show a bike of the fleet with a serial below the one known, once for each such run. Either the
station's listings are behind, which needs nothing done if the bike carries on, or the lock was reset.

**The worker can't follow a lock that's reset or replaced.** Its reports look like late messages, so
they're ignored until its serial passes the old one, and the bike is listed as it was before. It can
stay on the workshop list, be sent the wrong chunk again and again, or be listed as updated, with
exit code 0, though it now runs the old software. The same goes for a lock whose serial restarts with
the new software: its bike is updated, but ends as `installing, but not known to have finished`.

To have such locks believed, stop the worker and run it again with a new, empty state folder, and a
later `ends_at` if that's near or past. If the serials restart with the new software, do so after the
installations. No chunks are lost, since each lock keeps its own count. But the worker forgets all
that it knew of every bike. One that isn't seen again is listed as unseen, even if it's updated or in
the workshop, so keep the list that the stopped run printed. And a station that still lists a
departed bike is believed until that bike's newer report is heard. A rollout starts again from a new
trial, even if it had halted.

## What's proved
These are about the worker's decisions, given what the stations reported. Each says where it stops,
and they all share one gap: **reading the stations' answers is only tested.** That includes telling
which reports can be read, and that only a 409 counts as an order's refusal.

A *setback* is a chunk or an order that came to nothing. Its bike then *rests* at that station for up
to 5 minutes. A bike is *ready* to install if it's in the fleet, is available, has reported every
chunk, isn't barred there, isn't resting and isn't held back by the rollout.

**The minimum.** An order to install leaves that station's own minimum, plus the bikes kept for its
riders, in the listing whose revision it names. Only the reports that could be read are counted, and
not if the bike's newest report is from another station, or says that it can't be rented. The order is
for an available bike of the fleet that reported every chunk, and one is chosen whenever a ready bike
can be spared.
The minimum holds in the street only if the station keeps to the protocol. The worker can't tell if
a station accepts an order for an old revision, begins one after it has answered, or lists a bike
that has left and hasn't been heard of since.

**Demand.** The bikes kept for riders cover that station's rate, in the campaign's time zone, for the
hour in which the order is chosen and the one in which the installation may end. No order is chosen
too late to see its result. An hour in between, and that no more bikes are kept than that needs, are
only tested. So is dropping a trial's order whose save took it too near the end. Dropping one whose
save took it into a busier hour is neither proved nor tested.

**Refused orders.** If its bike is still there, a 409 is a setback exactly when the next listing has
the same revision. A bike that's refused three times in a row goes behind any ready one that has had
fewer orders. Apart from that, a bike with three or more setbacks goes behind any ready one with fewer.
Passing each answer and listing on to those counts, and the counts on to the choice, is only tested.

**The rollout's limits.** The worker never takes its count of pending bikes above `at_once`, or its
count of tried ones above `trial` until `rides` are proven. No order is chosen once `halt_after` have
failed, and in a run the counts of proven and failed bikes never go down. The counts are of the fleet's
bikes alone, a bike is tried and pending as soon as its order is chosen, and a late report changes none
of them. Nothing promises that each station gets a turn at a free place.

The counts come from each bike's *history*, which is the worker's record of its orders. A report that's
passed on to a history is judged as the table in [Trying a few bikes first](#trying-a-few-bikes-first)
says, and an order is taken back only if it was refused or never sent. Keeping the history right is
only tested: that each believed report reaches it, that it holds each order's station, revision, serial
and result, and that just the one order is taken back.

An order that's chosen in `trial` is sent only after a save that began later, and worked. The histories
that are saved read back with all their orders. That no other save undoes that one, and so that the
trial's limit holds across crashes, is only tested. The limits hold in the street only if the stations
keep to the protocol. If an order's answer is lost, and a listing with another revision then shows its
bike as it was before, its place is wrongly freed.

**Failed bikes.** In a run, a bike that has failed stays so and never becomes proven, and a proven one
stays proven. Both read back from what's saved. That a trial's failure is saved at once is only tested,
and a crash can lose one that isn't saved yet. A failure is noted for the log, with its report's station,
exactly when that report adds it to the count. Writing the line, and only once, is only tested.

**Bars.** No order is chosen for a bike that's barred at that station. A believed report
that it's installing where it was ordered bars it. The only report that undoes this is a
believed one from another station, or of a workshop bike. The check for departures undoes it for exactly
the bikes that the station's listing doesn't name. Looking up where a bike was ordered, that each listing
is checked, and that nothing else lifts a bar are only tested.

**Lost bikes.** When the worker looks for lost bikes, it gives up on exactly those of the fleet that are
pending and whose timers have reached `lost_after`, and on none without that field. A pending bike's
timer starts again at each believed report and each order that's chosen, and not at a late report or
another bike's. That nothing else disturbs the timer, and so that a bike which keeps reporting is never
given up on, is only tested.

Giving up leaves a bike not pending, and no report makes it pending again. It changes no entry in the
list, no other bike's history and none of the other three counts. Passing on the reports and the right
times, looking every second, the line in the log, judging a bike that turns up as before, and not
sending an order that was written off during its save are only tested.

**Unreadable reports.** A listing changes what's known of a bike only through a readable report of it
whose serial is no lower. It puts only the bikes with readable reports forward for a chunk or an
order.

**Resuming.** A chunk is chosen for a bike of the fleet, at the station where it last docked, and its
number is the count in the bike's newest report. The software is cut with each byte in its place.

**Late messages.** A report from another station changes nothing unless its serial is higher, and
one with a higher serial is always believed. Two reports with different serials leave a bike's place
and progress the same in either order. **The rollout's counts can differ:** if the report that a bike is
installing comes after the one that it came out held or with its old software, it fails only if its lock
says so.

With the same serial, a report that was asked for before a hold for repair was heard doesn't end that
hold. Nor does a listing with the revision that came before an answer with the hold. Any other from the
same station is believed. Noting when each was asked for, and after which revision, is only tested.
A listing or an answer is taken as coming from the station that was asked, and an answer is used only
if it's about the bike that was asked about. What's saved reads back with the same serials, and a run
starts from it. What was heard since the last save is lost in a crash. All of this depends on a bike's
serial never going down, so a lock that's replaced or reset is ignored, and its bike is listed as it
was before.

**Slots.** The chunks that the worker counts as under way at a station never outnumber that
station's own slots. A free slot goes to the waiting bike with the most chunks, leaving out any
that's resting after a setback. But one with three or more setbacks in a row goes behind any waiting
bike with fewer. Counting those, and so that a sound bike always gets its turn, is only tested.

A station whose listing fails is paused before the next look, and no chunk is chosen for a paused one.
This is about the worker's count, and not about what the station is still doing. An unanswered chunk
stays in that count for up to a minute after its request is given up on, which is only tested. Beyond
that, or just after a restart, only the station's 503 keeps it within its slots.

**The list.** Each bike of the fleet is under exactly one heading, by its last believed report. It's
updated exactly when its lock says that it runs the new software, even if it's still installing.
Otherwise it's on the workshop list exactly when it has a fault: a hold for repair, a failed
installation or an impossible chunk count. Naming the right fault, which the rollout's count of
failures relies on, is only tested.

The last step reports success only if every bike is updated and the state was saved, and gives 4 in
place of 1 exactly when the rollout is halted. Handing it what the worker last knew, turning the
headings into text and passing on the exit code are only tested.

The compiler also checks that the network is used only to list bikes, to send such a chunk and to
send such an order.

## What's checked as it runs
The campaign file, the saved state and each listing are checked as they're read, and refused if they
don't fit, as a listing with the same bike twice doesn't. A report that doesn't fit is just left out
of its listing. The state has no checksum, so damage that still fits isn't noticed. A chunk's number
is checked against the software's size before it's sent.

## What's only tested
The requests' addresses and bodies, that the tasks run side by side and keep asking for the next
chunk and order, the polling, the campaign's end, how long each rest is, the disk, signals and the
log.

The tests run the whole program against a simulated city, with generated rides, late and lost
messages, crashes and disk faults. Some of its stations stray from the protocol: they list stale or
unreadable reports or reset locks, answer about the wrong bike, refuse or ignore requests, go silent,
or are too slow. `test/city.sh` runs the built program against the demo's city, and
`slow/large_city.sh` does so with 10,000 bikes at 500 stations. `test/rollout.sh` and
`slow/large_rollout.sh` add a rollout.

Copying can't block a rental because no request holds a bike for it. That's up to the stations to
honor, and is tested only against the fakes.
