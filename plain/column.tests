// What the plain versions keep of a recording.

// A column of the recording, with its times in microseconds.
pub data Column { start: Int, end: Int, levels: List<u8> }

pub fn Column.is_loud(self, threshold: u8) -> Bool { @levels.any(level => level >= threshold) }
