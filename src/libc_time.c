// The C side of libc_time.stet.
// cc: -D_GNU_SOURCE
#include <string.h>
#include <time.h>
#include "stet.h"

static Fields fields_of(const struct tm *tm) {
  return (Fields){
    .year = tm->tm_year + 1900,
    .month = tm->tm_mon + 1,
    .day = tm->tm_mday,
    .hour = tm->tm_hour,
    .minute = tm->tm_min,
  };
}

static FieldsOrNone libc_time_strptime(Text text, Text format) {
  struct tm tm = {.tm_year = 70, .tm_mday = 1};
  const char *end = strptime(text.data, format.data, &tm);

  // Comparing with the size also refuses a text that has a zero byte, where strptime stops.
  if (end != text.data + text.size) return (FieldsOrNone){.is_some = false};
  return (FieldsOrNone){.is_some = true, .value = fields_of(&tm)};
}

// timegm fails only on overflow, which a 16-bit year can't cause in a 64-bit time_t.
_Static_assert(sizeof(time_t) == 8, "time_t must have 64 bits");

static Normalized libc_time_timegm(Fields fields) {
  struct tm tm = {
    .tm_year = fields.year - 1900,
    .tm_mon = fields.month - 1,
    .tm_mday = fields.day,
    .tm_hour = fields.hour,
    .tm_min = fields.minute,
  };
  time_t seconds = timegm(&tm);
  return (Normalized){.seconds = seconds, .fields = fields_of(&tm)};
}
