// Keeps what's known of the bikes between runs, so that the final list has those that were only
// seen before a restart, and a rollout keeps its counts. Transfers don't depend on it, since each
// lock has its own count.
import bytes { Bytes }
import error
import io
import ./firmware { Image }
import ./fleet { Fleet, Sighting }
import ./history { History }

data Saved { image_id: Text, sightings: Map<Text, Sighting>, histories: Map<Text, History> = Map() }

Saved is Bytes { is_saved = true }

pub type StateFolder { folder: Path }

pub fn StateFolder.create(folder: Path) -> StateFolder {
  io.make_folders(folder)
  StateFolder { folder }
}

// Two workers would each fill every station's slots.
pub fn StateFolder.lock(self) -> io.Lock {
  io.lock("{@folder}/lock", 0s) catch io.Error { reason: :busy, .. } {
    fail error.other("another worker is using {@folder.display()}")
  }
}

fn StateFolder.file(self) -> Path { "{@folder}/bikes" }

pub fn StateFolder.load(self, image: Image, members: [Text]) -> Fleet {
  claim if succeeds {
    result.image == image and result.ledger.members == Set.of(members)
  }

  // Every saved sighting comes back as it was, with its serial, and only for the same software.
  claim if succeeds {
    every io.read(_, _) returned contents {
      bytes.try_decode<Saved>(contents) is some(stored)
        and stored.image_id == image.id
        and stored.sightings == result.sightings
    }
  }

  // So does every history, except that a bike that's listed as failed is counted as such.
  claim if succeeds {
    every io.read(_, _) returned contents {
      bytes.try_decode<Saved>(contents) is some(stored) and every bike, past in stored.histories {
        result.ledger.histories.get(bike) == past
          or (result.ledger.histories.get(bike) == History { ..past, has_failed: true }
            and result.sightings.get(bike)?.stage == :workshop(:install_failed))
      }
    }
  }

  // A run starts with nothing only if there's no file, and never over one that it couldn't read.
  claim if succeeds {
    io.read returned _ or io.read failed io.Error { reason: :missing, .. }
  }

  contents = io.read(@file()) catch io.Error { reason: :missing, .. } {
    return Fleet.new(image, members)
  }

  saved = bytes.try_decode<Saved>(contents) else fail error.other("{@file().display()} is damaged")
  if saved.image_id != image.id {
    fail error.other("{@folder.display()} belongs to a campaign for other software")
  }

  Fleet.new(image, members, saved.sightings, saved.histories)
}

pub fn StateFolder.save(self, bikes: Fleet) {
  // What's written reads back as all that's known.
  claim before io.save(_, contents, _) {
    bytes.try_decode<Saved>(contents) == Saved {
      image_id: bikes.image.id,
      sightings: bikes.sightings,
      histories: bikes.ledger.histories,
    }
  }

  claim if succeeds { io.save returned _ }

  saved = Saved {
    image_id: bikes.image.id,
    sightings: bikes.sightings,
    histories: bikes.ledger.histories,
  }

  io.save(@file(), bytes.encode(saved))
}
