// Values that several modules' tests share.
import ./firmware { Image }
import ./reports { Report, Source, Status, Timing }

pub const new_image = Image { id: "new", chunk_count: 10 }

pub const an_answer: Source = :answer("r0")

// A report of a bike that runs the old software, and has some chunks of the new.
pub fn holding(bike: Str, chunks: Int, serial: Int = 1, status: Status = :available) -> Report {
  Report { bike, serial, status, running: "old", image: "new", chunks }
}

// The timing of a report that arrives as soon as it's asked for.
pub fn no_delay() -> Timing {
  Timing { asked_at: Clock.monotonic(), heard_at: Clock.monotonic() }
}
