// The lock software, and how it's cut into numbered chunks.
import codec
import sha256

// This is part of the protocol. A lock's chunk count would mean something else if it changed.
pub const chunk_bytes = 4096

// What the rules need to know about the software. Its id is its SHA-256 hash, in hex.
pub data Image { id: Text, chunk_count: Size } where chunk_count > 0

pub type Firmware { pub readonly image: Image, bytes: List<u8> }
  // The chunks cover every byte, and none of them is empty.
  claim (@image.chunk_count - 1) * chunk_bytes < @bytes.size <= @image.chunk_count * chunk_bytes

// Returns none if there are no bytes.
pub fn Firmware.of(take bytes: List<u8>) -> Firmware? {
  if bytes.is_empty() { return none }
  id = codec.hex(sha256.sha256(bytes))
  Firmware { image: Image { id, chunk_count: bytes.size.ceil_div(chunk_bytes) }, bytes }
}

// Chunks are numbered from 0, so a lock's chunk count is the number of the one that it needs next.
pub fn Firmware.chunk(self, number: Size) -> [u8] {
  require number < @image.chunk_count

  // No chunk is empty, all but the last are full, and each byte is from its place in the software.
  claim 0 < result.size <= chunk_bytes
  claim result.size == chunk_bytes or number * chunk_bytes + result.size == @bytes.size
  claim every at in 0..result.size { result[at] == @bytes[number * chunk_bytes + at] }

  start = number * chunk_bytes
  @bytes[start..min(start + chunk_bytes, @bytes.size)]
}
