# What the stations have to do
The worker reaches every station through one HTTP gateway at `STATIONS_URL`. Each request has the
header `Authorization: Bearer STATIONS_TOKEN`, and is given up on after 10 seconds. Software is
named by its SHA-256 hash, in lower-case hex.

## List the docked bikes
`GET /stations/STATION` answers with every bike that's docked there, as of one moment:

    {"revision": "41", "bikes": [
      {"bike": "b1", "serial": 812, "status": "available", "running": "9f2c…",
       "image": "ba78…", "chunks": 3, "install_failed": false}
    ]}

| Field | Meaning |
|-|-|
| `revision` | Changes whenever a bike arrives, leaves or changes its status. It's never reused, even after a restart. |
| `serial` | Kept by the lock. It goes up each time the bike docks, stores or loses chunks, or begins or ends an installation. |
| `status` | `available` (it can be rented now), `unavailable`, `installing` or `workshop`. |
| `running` | The software that the lock runs. |
| `image` | The software that the lock is receiving. If there's none, this and the next two can be left out. |
| `chunks` | How many chunks of `image` the lock holds. |
| `install_failed` | Whether installing `image` was tried and failed. |
