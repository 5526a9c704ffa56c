# Reviews

## 2027-01-08, at 05b15bd
One bug was found. Everything below was seen in the built program, against a fake gateway.

### Bug: one bike that keeps failing to install stops the whole city
**Input.** `install_seconds` is 300, `poll_seconds` is 5, the campaign lasts 3,100 seconds, and
`rollout` is `{"trial": 1, "rides": 1, "at_once": 1, "halt_after": 2, "lost_after": 600}`. Quay and park
have a minimum of 0 and answer everything at once. b1 was proven in an earlier run, so the rollout is
`open`. b2 is at quay, and b3 docks at park after 3 seconds. Both are available with every chunk, and
nobody rents them. Each installation takes 300 seconds. b2 always comes out available, with a higher
serial, its old software and all its chunks, and without `install_failed`. That strays from
PROTOCOL.md, but it's one of README.md's two kinds of failure, and the one in the ticket's case 5.

**The right answer.** b3 gets a turn and is updated. `halt_after` at 2 asks the rollout to go on after
one failed bike, and NOTES.md says that a bike whose order comes to nothing rests "while others take
its turn".

**What it did.** b2 was ordered ten times, at 0, 300, … and 2,700 seconds, each time from the very
listing that showed it back in service. So it was out of service for 50 minutes on end, and b3 was
never ordered. After its first line, the log had only `quay: "b2" is installing`. The run ended with
exit code 1, `b3: all chunks, but not installed, last at park` and
`rollout: open, 2 tried, 0 pending, 1 proven, 1 failed`. No row of "When a rollout is stuck" fits.

With the demo's 120 seconds, b2 was installed seven times in a row, and b3 waited 14 minutes. For a
quick look use 20 seconds, which gives five in a row, and b3's order at 105 seconds. With no `rollout`,
such a bike is also installed again and again. It's listed as partial, with no sign that it failed.

### For the owner to decide
README.md and NOTES.md didn't warn of these:
- **Should a bike count as updated while it's still installing?** The last bike reported the new
  software in the middle of its installation, and then went back and set `install_failed`. The worker
  had already exited with 0 and `1 pending`. A second run asked no station, and said the same.
- **Should a late confirmation hide a failure?** An order's answer took 6 seconds, and by then its bike
  had come out with the old software and docked elsewhere. It was logged as installing, but 0 failed.
  With a prompt answer, the rollout halted.
- **Should a station be able to change its id between runs?** Its docked bikes had the same serials, so
  they were sent nothing and were listed at the old id, with no line in the log.
- **Should one report spoil a listing?** A visitor's report with bytes that aren't UTF-8 stopped the
  whole station, and so did two reports whose ids were `""`. Each was logged.
- **Should the campaign name the software's hash?** A file that was cut short was copied and ordered
  like any other. Its hash is taken from the file, so the lock's check of the hash can't catch that.

These gaps are documented, and could hurt:
- With `lost_after`, software that silences its locks took all six remaining bikes out of service, one
  after another, with `at_once` and `halt_after` at 1. The rollout ended `open`, with 0 failed.
- An outage still stops a full trial, even with `lost_after`.
- A station that lists its bikes but answers 503 to orders held the only place for the whole run.
  `lost_after` doesn't help, since the bike's reports keep coming.
- When orders' answers were lost, and the next listing had a new revision but the bike's old report, a
  trial of 1 installed all three bikes, and ended with `0 tried`.
- A crash while `open` put two bikes into installation with `at_once` at 1, and hid a failure that
  would have halted the rollout.
- Of 133 flips of one bit in a halted state, three were accepted and silently undid the halt.
- A lock that was reset to old software was listed as updated, with exit code 0. The log did warn.
- A hold for repair during a sound installation halted the rollout, though the bike ended updated.

### Also tried, with no bug found
- The ticket's six cases, a 409 that comes after its bike was given up on and ordered elsewhere, and a
  bike that's first seen installing after it was given up on.
- 150 kills at random moments in a trial of 8, with 409s and lost answers. Exactly 8 were installed.
- A ride in the middle of a transfer, with lost chunks and a late answer from the old station.
- Campaigns with extreme numbers and dates, misspelled or repeated keys, and no bikes or no stations.
  Reports with extra, repeated, deeply nested and wrongly typed fields. Ids with `?`, `#`, `%`, quotes
  and emoji. Only a bike named `%2e%2e` got no chunks, which no real fleet would have.
- State that's cut short at each byte, reached through a link or removed during a run, two workers on
  one folder, signals and `nohup`.
- 5,000 bikes at 500 stations, also with a limit of 1,024 open files, and with 400 stations too slow to
  answer a chunk. 2,000 bikes at one station took 8 seconds of CPU.

### What's called proved
In a scratch copy, `stet prove` passed with all of these slips, so README.md now says where those proofs
stop. The tests caught each but the last.
- A lost answer to an order is taken for a 409.
- Giving up on one bike clears every other bike's timer.
- `install_failed` is taken for an impossible chunk count.
- A written-off order is recorded as over, or an order is recorded with the wrong station.
- A trial's order is sent though its save took it into a busier hour.

README.md also said that two reports have the same effect in either order. That's proved of a bike's
place and progress, and is false of the rollout's counts, as the late confirmation above shows.

## 2027-01-08, at e92c44c, a second look
This looked mostly at copying, listings that are behind, HTTPS and slow disks. Two more bugs were found.
Everything below was seen in the built program, against a fake gateway, unless it's called simulated.

### Bug: bikes that don't answer their chunks pass the slot to each other, and a sound bike gets none
**Input.** Quay has one slot and a minimum of 0. It lists d1, d2 and good, in that order, each available
with old software and 0 of 4 chunks, and nobody rents them. `install_seconds` is 120, `poll_seconds` is
5, there's no `rollout`, and the campaign lasts 900 seconds. A chunk for d1 or d2 is never answered or
stored, as if their locks couldn't be reached. Everything else is answered at once.

**The right answer.** good gets a turn and is updated, since its transfer needs under a second. It's as
close to done as the others, and NOTES.md says that a bike whose chunk comes to nothing rests "while
others take its turn". With d1 alone, good gets its chunks at 70 seconds.

**What it did.** It sent chunk 0 to d1, d2, d1, d2 and so on, 70 seconds apart, 13 times, and sent good
nothing. It exited with 1 and `good: 0 of 4 chunks, last at quay`. The log named only d1 and d2.

In a longer campaign, good waited 16 minutes. So it did behind four such bikes at two slots, and it
waited 15 minutes when the two got 504s. Behind six at one slot, it got nothing in 30 minutes. With the
tests' simulated city and clock, it waited 50 minutes behind five, and **got no chunk in 12 hours**
behind six, or behind twelve at two slots.

### Bug: a listing that's behind takes a held bike off the workshop list
**Input.** Quay has b1, available with 0 of 4 chunks. `poll_seconds` is 5, and the campaign lasts 30
seconds. The gateway keeps each listing for 8 seconds, which PROTOCOL.md allows ("a listing may be
behind"). At 0.7 seconds b1 is held for repair, with no change of serial. At 1 second, chunk 0 is
answered with status `workshop`, and isn't stored. At 4 seconds a mechanic takes b1 away. So the look at
5 seconds gets the first listing again, with its old revision, and later looks show no bike.

**The right answer.** `b1: held for repair, last at quay`, under `workshop`, and no more chunks, as
happens when listings aren't behind. The bike was never released, and that listing was made before the
hold. NOTES.md says that when "either could be the newer, the hold stays". README.md's proof covers only
a report that was asked for before the hold was heard.

**What it did.** It sent b1 another chunk at 5 seconds, and ended with `workshop (0)`, and with
`b1: 0 of 4 chunks, last at quay` under `partial`. The log was empty.

### For the owner to decide
- **Should a bike that failed be able to prove the software?** Every installation failed, with `trial`
  and `rides` at 1, `at_once` at 20 and `halt_after` at 3. The trial's bike was then updated by hand and
  docked at park. That opened the rollout, and the other 11 bikes were ordered at once, and all failed.
- **Should a bike that comes out held for repair count as a success?** Once the rollout was open, seven
  bikes in a row came out with the new software and status `workshop`, with `halt_after` at 1. The run
  exited with 0, `updated (8)`, `workshop (0)` and 0 failed, and quay had no bike left to rent.
- **Should a hold hide `install_failed`?** Orders began but got 504s, and by the next look each bike was
  reported with both. With `halt_after` at 1, all four of a trial failed, and it ended with 0 failed.
- **Is it a failure when a lock goes back to its old software?** One that did so 3 seconds after each
  installation, and dropped its chunks, was installed five times in a minute, with 0 failed.
- **Should a halt stop the orders that are waiting for their saves?** NOTES.md says that they're still
  sent. With 60 stations, `trial` and `at_once` at 60, `halt_after` at 1, 1-second installations and
  0.2-second saves, they went on until 12 seconds, about 11 after the first failure. All 60 failed.
- **Must an order's answer already have the higher serial?** PROTOCOL.md could say so outright. When the
  lock raised it 0.3 seconds later, and listings were up to half a second behind, a sound installation
  was counted as failed, and halted the rollout.
- **Should a pause of the worker count toward `lost_after`?** Stopped for 12 seconds, with `lost_after`
  at 10, it gave up on a bike that quay still listed as installing, and ordered another past `at_once`.
- **Should the last order allow for a slow listing too?** With an order that took 8 seconds and listings
  that took 7, an updated bike ended as `installing, but not known to have finished`. That keeps to
  NOTES.md's margin, but README.md says "No order is chosen too late to see its result".

### Also tried, with no bug found
- HTTPS with 5,000 bikes at 500 stations, also with 1,024 open files. An untrusted certificate, the TLS
  helper killed during a transfer, and SIGINT and SIGTERM sent to both processes.
- Chunked and HTTP/1.0 answers, a byte order mark, 100, 202, 307 and 401, connections closed without
  notice, and an order whose connection dropped, which wasn't repeated. Gateway addresses with a path or
  a query, and tokens that are empty or end in a newline.
- 598 time zones, against the hour that Python gives. Thirteen names differed, in Canada, Cuba and
  Morocco. That's probably Python's older rules (2025b, against 2026f), but it couldn't be confirmed.
- The campaign and the software replaced during a run, software named `lock` in the state folder, a log
  on a full disk, a campaign that ends during a slow save, and `install_failed` for other software.
- 50,000 bikes at 2,000 stations, in 33 seconds, with the same list from the saved state. Software of
  32 MiB. Memory stayed level over 48,000 looks.
