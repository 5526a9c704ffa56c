"""Runs the worker against a made-up city on the loopback address, and checks what it does.

Riders keep moving the bikes, and some answers are late or lost. The first bike is never docked, the
second is held for repair, and the third's installation fails. This exits with 1 if the worker breaks
a rule or prints a wrong list.
"""
import argparse
import asyncio
import datetime
import hashlib
import json
import os
import random
import re
import resource
import sys
import tempfile

CHUNK_BYTES = 4096
CHUNK_SECONDS = 0.02
INSTALL_SECONDS = 1
SLOTS = 3
MINIMUM = 2


class Station:
    def __init__(self):
        self.bikes = {}
        self.revision = 0
        self.feeding = 0

    def available(self):
        return [bike for bike in self.bikes.values() if bike["status"] == "available"]


class City:
    def __init__(self, options):
        self.software = random.randbytes(options.chunks * CHUNK_BYTES - 100)
        self.image = hashlib.sha256(self.software).hexdigest()
        self.chunk_count = options.chunks
        self.stations = {f"s{number}": Station() for number in range(options.stations)}
        self.bikes = [
            {"bike": f"b{number}", "serial": 0, "status": "available", "running": "old"}
            for number in range(options.bikes)
        ]
        self.bikes[1]["status"] = "workshop"
        self.brittle = self.bikes[2]
        self.installed = set()
        self.ridden = set()  # The bikes that have docked with the new software.
        self.installing = 0
        self.rollout = options.rollout
        self.broken_rules = []
        self.rides = self.interrupted_rides = 0
        for bike in self.bikes[1:]:
            self.dock(bike)

    def check(self, holds, rule):
        if not holds:
            self.broken_rules.append(rule)

    def dock(self, bike):
        # Of two stations, a rider picks the emptier, so that none stays at its minimum for good.
        choices = random.choices(list(self.stations.values()), k=2)
        station = min(choices, key=lambda each: len(each.bikes))
        station.bikes[bike["bike"]] = bike
        station.revision += 1
        bike["serial"] += 1
        if bike["running"] == self.image:
            self.ridden.add(bike["bike"])

    async def ride(self):
        """Each second, each station loses a bike for up to a second."""
        while True:
            await asyncio.sleep(0.1)
            for station in self.stations.values():
                if random.random() < 0.1 and station.available():
                    bike = station.bikes.pop(random.choice(station.available())["bike"])
                    station.revision += 1
                    self.rides += 1
                    self.interrupted_rides += 0 < bike.get("chunks", 0) < self.chunk_count
                    asyncio.get_running_loop().call_later(random.random(), self.dock, bike)

    async def copy(self, station, name, number, body):
        station.feeding += 1
        self.check(station.feeding <= SLOTS, "a station fed too many bikes")
        await asyncio.sleep(CHUNK_SECONDS)
        station.feeding -= 1
        bike = station.bikes.get(name)
        if bike is None:
            return 404, {}
        held = bike.get("chunks", 0)
        self.check(number <= held, "a chunk was skipped")
        self.check(body == self.software[number * CHUNK_BYTES:][:CHUNK_BYTES], "a chunk was wrong")
        if number == held:
            bike.update(image=self.image, chunks=held + 1, serial=bike["serial"] + 1)
        return 200, bike

    def install(self, station, name, body):
        if json.loads(body)["if_revision"] != str(station.revision):
            return 409, {}
        bike = station.bikes[name]
        self.check(bike["status"] == "available", "a bike that was out of service was installed")
        self.check(bike.get("chunks") == self.chunk_count, "an installation lacked a chunk")
        self.check(len(station.available()) > MINIMUM, "a station went below its minimum")
        self.check(name not in self.installed, "a bike was installed twice")
        self.installed.add(name)
        if self.rollout:
            is_proven = len(self.ridden) >= self.rollout["rides"]
            self.check(is_proven or len(self.installed) <= self.rollout["trial"], "the trial was too big")
            self.check(self.installing < self.rollout["at_once"], "too many were installed at once")

        def change(**fields):
            bike.update(fields, serial=bike["serial"] + 1)
            station.revision += 1
            self.installing += 1 if bike["status"] == "installing" else -1

        result = {"install_failed": True} if bike is self.brittle else {"running": self.image}
        change(status="installing")
        asyncio.get_running_loop().call_later(
            INSTALL_SECONDS, lambda: change(status="available", **result))
        return 200, bike

    async def respond(self, method, path, body):
        _, _, name, *rest = path.split("/")
        station = self.stations[name]
        match method, rest:
            case "GET", []:
                return 200, {"revision": str(station.revision), "bikes": [*station.bikes.values()]}
            case "PUT", ["bikes", bike, "images", self.image, "chunks", number]:
                return await self.copy(station, bike, int(number), body)
            case "POST", ["bikes", bike, "images", self.image, "install"]:
                return self.install(station, bike, body)
        self.check(False, f"the protocol has no {method} {path}")
        return 400, {}

    async def serve(self, reader, writer):
        try:
            while True:
                head = (await reader.readuntil(b"\r\n\r\n")).decode()
                length = re.search(r"(?i)content-length: (\d+)", head)
                body = await reader.readexactly(int(length[1]) if length else 0)
                status, answer = await self.respond(*head.split()[:2], body)
                text = json.dumps(answer)
                luck = random.random()
                if luck < 0.002:
                    break
                if luck < 0.01:
                    await asyncio.sleep(2)
                writer.write(f"HTTP/1.1 {status} \r\ncontent-length: {len(text)}\r\n\r\n{text}".encode())
        except (asyncio.IncompleteReadError, asyncio.CancelledError, ConnectionError):
            pass
        writer.close()

    def campaign(self, seconds):
        ends_at = datetime.datetime.now(datetime.timezone.utc) + datetime.timedelta(seconds=seconds)
        return {
            "ends_at": ends_at.isoformat(),
            "time_zone": "Europe/Paris",
            "install_seconds": INSTALL_SECONDS,
            "poll_seconds": 0.5,
            "fleet": [bike["bike"] for bike in self.bikes],
            "stations": [{"id": name, "slots": SLOTS, "minimum": MINIMUM} for name in self.stations],
            **({"rollout": self.rollout} if self.rollout else {}),
        }

    def check_list(self, text):
        lines = text.splitlines()
        if self.rollout:
            standing = rf"rollout: open, {len(self.installed)} tried, 0 pending, \d+ proven, 1 failed"
            self.check(lines and re.fullmatch(standing, lines.pop()), "the rollout's line is wrong")
        listed = {}
        for line in lines:
            if line.startswith(" "):
                names.append(line.split(":")[0].strip())
            else:
                names = listed[line.split()[0]] = []
        fleet = [bike["bike"] for bike in self.bikes]
        updated = [bike["bike"] for bike in self.bikes if bike["running"] == self.image]
        self.check(sorted(sum(listed.values(), [])) == sorted(fleet), "the list isn't the fleet")
        self.check(listed.get("updated") == updated, "the updated bikes are listed wrongly")
        self.check(listed.get("unseen") == ["b0"], "the unseen bikes are listed wrongly")
        self.check(listed.get("workshop") == ["b1", "b2"], "the workshop bikes are listed wrongly")
        self.check(len(updated) == len(fleet) - 3, "some working bikes weren't updated")


async def main(options, folder):
    city = City(options)
    server = await asyncio.start_server(city.serve, "127.0.0.1", 0, backlog=4096)
    riders = asyncio.create_task(city.ride())
    with open(f"{folder}/campaign.json", "w") as file:
        json.dump(city.campaign(options.seconds), file)
    with open(f"{folder}/lock.bin", "wb") as file:
        file.write(city.software)

    url = f"http://127.0.0.1:{server.sockets[0].getsockname()[1]}"
    worker = await asyncio.create_subprocess_exec(
        os.path.abspath(options.program), "campaign.json", "lock.bin", "state",
        cwd=folder, env={**os.environ, "STATIONS_URL": url, "STATIONS_TOKEN": "demo"},
        stdout=asyncio.subprocess.PIPE)
    try:
        output, _ = await asyncio.wait_for(worker.communicate(), options.seconds + 30)
    except asyncio.TimeoutError:
        worker.kill()
        raise
    riders.cancel()

    print(output.decode(), end="")
    city.check(worker.returncode == 1, f"the exit code was {worker.returncode}")
    city.check_list(output.decode())
    print(f"city: {city.rides} rides, {city.interrupted_rides} in the middle of a transfer")
    for rule in sorted(set(city.broken_rules)) or ["no rule was broken"]:
        print(f"city: {rule}")
    return 1 if city.broken_rules else 0


parser = argparse.ArgumentParser(description=__doc__)
parser.add_argument("program", help="the built worker")
parser.add_argument("--bikes", type=int, default=24)
parser.add_argument("--stations", type=int, default=3)
parser.add_argument("--chunks", type=int, default=20)
parser.add_argument("--seconds", type=int, default=40, help="how long the campaign lasts")
parser.add_argument("--rollout", type=json.loads, help="the campaign's rollout, which mustn't halt")

# Each station needs a connection for its listings, and one for each slot.
_, most_files = resource.getrlimit(resource.RLIMIT_NOFILE)
resource.setrlimit(resource.RLIMIT_NOFILE, (min(most_files, 10_000), most_files))
with tempfile.TemporaryDirectory() as temporary:
    sys.exit(asyncio.run(main(parser.parse_args(), temporary)))
