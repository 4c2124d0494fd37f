// glibc's strptime and timegm. libc_time.c answers the port.

// The parts of a `struct tm` that are used here, counted as people count them: January is 1.
pub data Fields { year: i16, month: u8, day: u8, hour: u8, minute: u8 }

pub data Normalized { seconds: Int, fields: Fields }

pub port LibcTime {
  // Returns none unless the format matches the whole text. Fields that the format leaves out are
  // those of 1970-01-01 00:00.
  strptime(text: Str, format: Str) readonly -> Fields?

  // Counts the seconds since 1970 on a clock that never changes. A field that's too large is
  // carried into the next, so 31 April comes back as 1 May.
  timegm(fields: Fields) readonly -> Normalized
}
