// Writes a WAV file of 16-bit stereo PCM.
import ./sound { frames_per_second }

const pcm = 1
const channels = 2
const sample_bytes = 2
const header_bytes = 44

// The samples are the left and the right of each frame, and each has to fit in 16 bits.
pub fn encode(samples: [i32]) -> List<u8> {
  proved require every sample in samples { -32_768 <= sample <= 32_767 }
  claim result.size == 44 + 2 * samples.size

  data_bytes = samples.size * sample_bytes
  var file = List<u8>()
  file.reserve(header_bytes + data_bytes)
  file.extend("RIFF")
  file.put_le32(u32(header_bytes - 8 + data_bytes))  // The size of all that follows.
  file.extend("WAVEfmt ")
  file.put_le32(16)  // The size of the next six fields.
  file.put_le16(pcm)
  file.put_le16(channels)
  file.put_le32(frames_per_second)
  file.put_le32(frames_per_second * channels * sample_bytes)
  file.put_le16(channels * sample_bytes)
  file.put_le16(8 * sample_bytes)
  file.extend("data")
  file.put_le32(u32(data_bytes))
  for sample in samples { file.put_le16(u16.wrap(i16(sample))) }
  file
}

test "a frame is two signed samples, low byte first, after the header" {
  file = encode([258, -2])
  expect file[..header_bytes].starts_with("RIFF") and file.le32(4) == 40 and file.le32(40) == 4
  expect file[header_bytes..] == [2, 1, 0xfe, 0xff]
}
