# What the stations have to do
The worker reaches every station through one HTTP gateway at `STATIONS_URL`. Each request has the
header `Authorization: Bearer STATIONS_TOKEN`, and is given up on after 10 seconds. Software is
named by its SHA-256 hash, in lower-case hex.

## List the docked bikes
`GET /stations/STATION` answers with every bike that's docked there, as of one moment:

    {"revision": "41", "bikes": [
      {"bike": "b1", "serial": 812, "status": "available", "running": "9f2c…",
       "image": "ba78…", "chunks": 3, "install_failed": false}
    ]}

| Field | Meaning |
|-|-|
| `revision` | Changes whenever a bike arrives, leaves or changes its status. It's never reused, even after a restart. |
| `serial` | Kept by the lock. It goes up each time the bike docks, stores or loses chunks, or begins or ends an installation. **It never goes down, even if the lock is replaced or reset,** since a lower one is taken for a late message. |
| `status` | `available` (it can be rented now), `unavailable`, `installing` or `workshop`. |
| `running` | The software that the lock runs. |
| `image` | The software that the lock is receiving. If there's none, this and the next two can be left out. In any report, a null for one of them means the same. |
| `chunks` | How many chunks of `image` the lock holds. |
| `install_failed` | Whether installing `image` was tried and failed. |

The worker leaves out a report that it can't read, and uses the rest. It refuses the whole listing if
it can't read the revision or the list, or if a bike is named twice, even in an unreadable report.

## Copy a chunk
`PUT /stations/STATION/bikes/BIKE/images/IMAGE/chunks/N` has 4,096 bytes of the software as its
body, or fewer in the last chunk. Chunks are numbered from 0.

The lock stores the chunk only if N is the number of chunks that it holds of that image, so a
repeated or late one does no harm. Chunk 0 of a new image replaces what it holds of any other.
Whether or not it's stored, the answer is 200 with the bike's report, in the same form as in a
listing. The answer is 404 if the bike isn't docked there, and 503 if the station has no free slot.
The worker keeps an unanswered chunk's slot for up to a minute after it gives up on the request. But
it can't know of a chunk that takes longer still, or of one that was sent before it restarted, so
**the station has to refuse a chunk that it has no slot for.**

The bike stays available throughout. If a rider takes it, the chunk is just lost.

## Install
`POST /stations/STATION/bikes/BIKE/images/IMAGE/install` has the body `{"if_revision": "41"}`.

**The station compares the revision and takes the bike out of service in one step.** If its revision
is any other, it does nothing and answers 409. The worker counted the available bikes in that
revision's listing, so this is what keeps the minimum when a rider gets there first, or when an
order is delayed or repeated.

A rollout's limits depend on two more things. A 409 has to mean that the request began nothing, so the
gateway mustn't repeat an order and pass on only the second answer. And a listing may be behind, but
mustn't be older than one that was given before it was asked for.

Otherwise the answer is 200 with the bike's report, whose status is now `installing`. The lock checks
the image against its hash, and installs it. Then the bike goes back into service, and reports either
the new software in `running`, or `install_failed`.

## Limits
- A station's id has to stay the same between runs. Under a new one, its docked bikes' reports look
  like late messages, and those bikes are sent nothing until their serials go up.
- Two reports with empty ids, or any bytes that aren't UTF-8, spoil a whole listing.
- An order's answer has to have the higher serial already. Otherwise a listing that's behind can make a
  sound installation count as failed.
- A slow listing can hide the result of the campaign's last order. Its bike is then listed as
  `installing, but not known to have finished`.
- If a station repeats an old listing, the orders that are chosen from it get 409s. Sound bikes are then
  refused, and they rest for it.
- A listing that's behind can still end a hold for repair, since revisions can't be put in order. If
  the bike is fetched before a fresh listing, it can be missing from the workshop list.
- If an order's answer is lost, and a listing with another revision then shows its bike as it was
  before, its place in the rollout is wrongly freed.
