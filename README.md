# lock-update
This program updates the lock software on a fleet of shared bikes while riders keep using them. A
lock can only receive software while its bike is docked. So the program, which these pages call the
*worker*, sends it in numbered chunks, and carries on wherever the bike docks next. Installing it
takes the bike out of service briefly, so the worker orders that only when the station can spare a
bike. At the campaign's end it lists the updated, partial, unseen and workshop bikes.

If a campaign isn't moving, see [When a bike is stuck](#when-a-bike-is-stuck) or
[When a rollout is stuck](#when-a-rollout-is-stuck).

## Try it
These commands build the worker and run it for 30 seconds in a made-up city. The city needs Python
3.10.

    stet build
    python3 demo/city.py tmp/main --bikes 6 --stations 1 --seconds 30

The worker logs installations and trouble on standard error. It then prints this list on standard
output, and the demo adds two lines of its own.

    updated (3)
      b3
      b4
      b5
    partial (0)
    unseen (1)
      b0
    workshop (2)
      b1: held for repair, last at s0
      b2: the installation failed, last at s0

## Run a campaign
Real stations are reached through one gateway, which [PROTOCOL.md](PROTOCOL.md) describes. Set
`STATIONS_URL` to its address and `STATIONS_TOKEN` to your token, and then run:

    tmp/main CAMPAIGN FIRMWARE STATE

FIRMWARE is the file of new software, and STATE is a folder where the worker keeps what it knows
between runs. CAMPAIGN is a file like [demo/campaign.json](demo/campaign.json), with these fields:

| Field | Meaning |
|-|-|
| `ends_at` | When the campaign ends. It ends sooner once every bike is updated. |
| `time_zone` | The city's time zone. |
| `install_seconds` | How long an installation keeps a bike out of service, from 1 to 3,600. |
| `poll_seconds` | The pause between two *listings*, in which a station reports on its docked bikes. The default is 5. |
| `fleet` | The bikes' ids. |
| `stations` | For each, its `id`, the `slots` that it can feed at once, its `minimum` of available bikes, and optionally the `rentals_per_hour` that it expects in each of the day's 24 hours. |
| `rollout` | Optional limits, to try the software on a few bikes first. |

The exit code is 0 if every bike is updated, 1 if some aren't, 2 if the worker couldn't start, and 3
if it couldn't write the state or the list. A halted rollout gets 4 in place of 1. Ctrl-C or SIGTERM
stops the worker with the list so far, and the same command carries on.

## Try a few bikes first
    "rollout": {"trial": 10, "rides": 5, "at_once": 20, "halt_after": 3}

This tries at most 10 bikes until 5 are proven, never has more than 20 pending, and chooses no more
orders once 3 have failed. All four are whole numbers of at least 1, and `rides` is at most `trial`.
Copying goes on throughout.

- A bike is *tried* once it's ordered to install, unless the order turns out never to have begun.
- It's *pending* from its order until the result is known.
- It's *proven* once it's tried, hasn't failed, and is available with the new software at another
  station.
- It has *failed* if its lock says so, or if it's seen installing and then comes out held for repair
  or without the new software.

The rollout starts in `trial`, is `open` once enough bikes are proven, and is `halted` once too many
have failed. Its phase is logged at the start and at each change, and is the list's last line:

    rollout: open, 40 tried, 2 pending, 7 proven, 1 failed

A station's outage can leave its bikes pending, and so hold up the whole city. If you add
`"lost_after": 600` to `rollout`, the worker gives up on a pending bike after that many seconds of
silence, from 1 to 86,400. That *lost* bike is no longer pending, though it's still tried. Choose a
time well above `install_seconds`, and above `poll_seconds` plus 20 seconds.

## When a rollout is stuck
To change the campaign, stop the worker and run it again with the same state folder. A new folder
would forget every count, and start another trial.

| It's stuck | Because | What to do |
|-|-|-|
| in `trial`, with `trial` bikes tried | Too few have been ridden to another station. | Have the updated ones ridden there. Don't carry them, since that would count too. |
| the same | Too few are left that could be, as the rest have failed or gone. | Raise `trial`, or lower `rides`. `lost_after` frees no place in a trial. |
| with `at_once` bikes pending | A station went silent, or a bike left before its result was seen. | Set or lower `lost_after`. Or find the bikes, by the log's lines about installing, and dock them at a station that answers. |
| the same | An installation never ended, and its bike is still listed, so `lost_after` doesn't apply. | Take the bike out of `fleet`, or raise `at_once`. Holding a bike for repair in the middle of its installation fails it. |
| the same | A station's orders get no confirmation. | Mend the station. A change of its revision frees the places, but its bikes can then be ordered again. Making them unavailable frees the places and prevents that. |
| `halted` | `halt_after` bikes have failed, and repairs don't undo that. | If the software is sound, raise `halt_after`. Other software needs a new state folder. |

## When a bike is stuck
Look for the bike in the log.

| The log says | What it means, and what to do |
|-|-|
| `quay: "b2" has failed` | Its installation went wrong. If it's on the workshop list, it's sent nothing until it's mended. Otherwise it's *barred* from another order where it was seen installing. To try it again, move it, hold it for repair and release it, or restart the worker. |
| `quay: can't read the report of "b2": REASON` | The station's report doesn't fit the protocol. The bike is sent nothing there until that's mended. |
| `quay: keeps refusing chunks for "b2"`, or `orders` | The station has refused three in a row. The worker goes on trying, and lets other bikes go first. Check the dock, or move the bike. |
| `quay: no confirmation that b2 is installing: REASON` | The order may or may not have begun. If the bike is never seen installing, it can be ordered again after a rest, and it fails only if its lock says so. |
| `park: ignoring "b2", whose serial 1 is below 50` | Either the station's listings are behind, which needs nothing done if the bike carries on, or the lock was reset. |

**The worker can't follow a lock that's reset or replaced,** or whose serial restarts with the new
software. Its reports look like late messages until its serial passes the old one. So its bike is
listed as it was before, perhaps wrongly as updated, and may be sent the wrong chunk again and
again.

To have such locks believed, stop the worker and keep the list that it prints. Then run it with a
new state folder, and a later `ends_at` if need be. If the serials restart with the new software, do
so after the installations. No chunks are lost, but a bike that isn't seen again is listed as
unseen, and a rollout starts a new trial, even if it had halted.

## Limits
PROTOCOL.md has [more limits](PROTOCOL.md#limits), which depend on how the stations behave.

- A run can exit with 0 while its last bike is still installing, if its lock already reports the new
  software.
- The software's hash comes from its file, so a file that's cut short isn't noticed.
- No failure is counted when a hold for repair hides `install_failed` on a bike that wasn't seen
  installing, or when a lock later goes back to its old software.
- The worker can't tell why a bike is held. A flat tire during its installation counts as a failure,
  and a faulty lock afterward doesn't. Either bike is listed as updated if it runs the new software.
- A lost bike may still be installing. So more than `at_once` can be out of service, and software
  that silences its locks doesn't halt the rollout.
- A pause of the worker itself counts toward `lost_after`.
- A crash loses what happened since the last save, which is usually up to 30 seconds. More than
  `at_once` bikes can then be installing, and a bike whose failure was lost can become proven. A
  trial's orders and failures, and a halt, are saved at once.

## What's proved
The proofs cover the worker's decisions, given what the stations reported. Reading the stations'
answers is only tested, and the rules hold in the street only if the stations keep to the protocol.
[NOTES.md](NOTES.md) gives the rules in full.

**A station keeps its minimum.** An order leaves the minimum of available bikes in the listing that
it was chosen from. It also leaves enough for the riders who are expected, at the rates of the hours
in which the installation is chosen and may end. Any hour in between is only tested.

**Only the right bikes are ordered.** An order is for an available bike of the fleet that has every
chunk and isn't barred. One is chosen whenever the station can spare a bike that's *ready*, which
means that it also isn't resting or held back by the rollout. But none is chosen in the campaign's
last `install_seconds` + `poll_seconds` + 10 seconds. Reports and departures set and lift bars as
NOTES.md says. Looking up where a bike was ordered, checking each listing for departures, and that
nothing else lifts a bar are only tested.

**Transfers resume.** A chunk goes to the station where its bike last docked, and its number is the
count in the bike's newest report. The software is cut with each byte in its place.

**Late messages move no bike.** A report with a lower serial changes nothing, nor does one from
another station with the same serial, and one with a higher serial is always believed. A listing
changes a bike's place and progress only through a readable report of it. At the same serial, a hold
for repair outlasts a report that was asked for before the hold was heard, and a listing with the
revision from before the answer that brought it. Noting those times and revisions is only tested.

**Slots are shared out.** The chunks that the worker counts as under way never outnumber a station's
slots, and none is chosen while its listing is failing. A free slot goes to the waiting bike that's
closest to done, unless that one has to give way. How long an unanswered chunk is counted is only
tested.

**Troubled bikes give way.** A bike whose chunk or order comes to nothing has had a *setback*, and
*rests* for at most 5 minutes. After three refused orders in a row, it goes behind the ready bikes
that have had fewer orders. Apart from that, one with three or more setbacks goes behind those with
fewer. Keeping those counts, and so that a sound bike always gets its turn, is only tested.

**A rollout keeps its limits.** The worker never takes its count of pending bikes above `at_once`,
or of tried ones above `trial` until `rides` are proven. It chooses no order once `halt_after` have
failed, and sends a trial's order only after saving it. The counts come from its record of each
bike's orders, and a report that reaches that record is judged as NOTES.md says. Keeping the record
right is only tested, and so is the trial's limit across crashes.

**Failures last.** In a run, a bike that has failed stays so and never becomes proven, and a proven
one stays proven. Telling a failed installation from a bike's other faults, logging it and saving it
at once are only tested.

**Only quiet bikes are lost.** The worker gives up on exactly the fleet's pending bikes whose timers
have reached `lost_after`, and that changes no entry in the list and no other count. Each order and
believed report restarts the timer. That nothing else disturbs it, and that the worker looks every
second, are only tested.

**The list and the state are complete.** Each bike of the fleet is under exactly one heading, and is
updated exactly when its last believed report says that it runs the new software. The worker reports
success only if every bike is updated and the state was saved. What's saved reads back, and the next
run starts from it. Making the list from what the worker last knew, printing it and passing on the
exit code are only tested.

The compiler also checks that the network is used only to list bikes, and to send chunks and orders.

## What's only tested
All the rest is only tested. That includes the requests themselves, the polling, the length of each
rest, when the state is saved, dropping an order after a slow save, the campaign's end, signals and
the log. Copying can't block a rental because no request holds a bike for it, but that's up to the
stations to honor. The campaign, the saved state and each listing are checked as they're read. The
state has no checksum, so damage that still fits its format isn't noticed.

The tests in `src/scenes/` run the whole program in a simulated city, with generated rides, late and
lost messages, crashes, disk faults and stations that stray from the protocol. The scripts in
`test/` run the built program in the demo's city. These commands run the proofs and all of those
tests:

    stet prove --thorough
    stet test --thorough --scripts

The two scripts in `slow/` try 10,000 bikes at 500 stations, as in
`PROGRAM=tmp/main slow/large_city.sh`.
