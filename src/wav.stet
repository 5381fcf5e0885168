// WAV files of 16-bit samples, with one channel.

pub fn header(samples_per_second: u32, sample_count: u32) -> List<u8> {
  var bytes = concat(["RIFF"])
  bytes.put_le32(36 + 2 * sample_count)
  bytes.extend("WAVEfmt ")
  bytes.put_le32(16)  // The size of this section
  bytes.put_le16(1)   // Plain samples
  bytes.put_le16(1)   // Channels
  bytes.put_le32(samples_per_second)
  bytes.put_le32(2 * samples_per_second)  // Bytes a second
  bytes.put_le16(2)                       // Bytes a sample
  bytes.put_le16(16)                      // Bits a sample
  bytes.extend("data")
  bytes.put_le32(2 * sample_count)
  bytes
}

pub fn data(samples: [i16]) -> List<u8> {
  var bytes = List.filled(2 * samples.size, u8(0))
  for at, sample in samples { bytes.store_le16(2 * at, u16.wrap(sample)) }
  bytes
}

expect data([1, -2]) == [1, 0, 0xfe, 0xff]
expect header(48_000, 3).size == 44 and header(48_000, 3).le32(4) == 42
