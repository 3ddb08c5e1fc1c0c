import io

// Saves the bytes as the file `in`, and reads that as a stream.
pub fn stream_of(bytes: [u8]) -> Origin {
  io.save("in", bytes)
  Origin.of_stream(io.reader("in"))
}
