# lock-update
Updates the locks on a fixed fleet of shared bikes while riders keep taking them away. It watches
every station at once, sends numbered chunks to the docked bikes that are closest to done, and carries
on each transfer wherever the bike turns up. It orders the final installation only when the station
can spare the bike. At the campaign's end it lists the updated, partial, unseen and workshop bikes.

## Running it
To build it, and watch it update a made-up city for 40 seconds (this needs Python 3.10):

    stet build
    python3 demo/city.py tmp/main

Real stations are reached through one gateway, which [PROTOCOL.md](PROTOCOL.md) describes:

    export STATIONS_URL=https://stations.example STATIONS_TOKEN=your-token
    tmp/main demo/campaign.json lock.bin state

`lock.bin` is the new software, and `state` is a folder that keeps what's known of the bikes between
runs. [demo/campaign.json](demo/campaign.json) shows a campaign's fields:

| Field | Meaning |
|-|-|
| `ends_at` | When the campaign ends. It ends sooner once every bike is updated. |
| `time_zone` | The city's time zone. |
| `install_seconds` | How long an installation keeps a bike out of service, from 1 to 3,600. |
| `poll_seconds` | The pause between two looks at a station. The default is 5. |
| `fleet` | The bikes' ids. |
| `stations` | For each, its `id`, the `slots` that it can feed at once, its `minimum` of available bikes, and optionally the `rentals_per_hour` that it expects in each of the day's 24 hours. |

Installations and trouble are logged on standard error. The list goes to standard output:

    updated (1)
      b1
    partial (1)
      b2: 4 of 10 chunks, last at park
    unseen (1)
      b3
    workshop (1)
      b4: the installation failed, last at quay

The exit code is 0 if every bike is updated, 1 if some aren't, 2 if it couldn't start, and 3 if the
state or the list couldn't be written. Ctrl-C or SIGTERM stops it with the list so far, and the same
command carries on.

## What's proved
These are about the worker's decisions, given what the stations reported.
- An order to install leaves the station's minimum, plus the bikes kept for riders, in the listing
  whose revision it names. It's for an available bike that reported every chunk. The minimum holds
  in the street only if the station refuses an order for an old revision, as the protocol requires.
- A chunk is chosen for the station where its bike last docked, and its number is the count that the
  bike reported.
- A report from another station changes nothing unless its serial is higher, and one with a higher
  serial is always believed. Two reports with different serials have the same effect in either order.
- A station's chunks under way never outnumber its slots. A free slot goes to the waiting bike with
  the most chunks, leaving out any that's resting after a setback.
- Each bike of the fleet is under exactly one heading, and a report makes it updated only if its lock
  runs the new software.
- The network is used only to list bikes, to send such a chunk and to send such an order.

## What's only tested
Everything that joins those decisions to the world: the tasks, the requests and the chunks' bytes,
the hour's demand and the campaign's end, the rests, the saved state, signals and the list's text.
The tests run the whole program against a simulated city, with generated rides, late and lost
messages, crashes and disk faults. `test/city.sh` runs the built program against the demo's city, and
`slow/large_city.sh` does so with 10,000 bikes at 500 stations.

Copying can't block a rental because no request holds a bike for it. That's up to the stations to
honor, and is tested only against the fakes.
