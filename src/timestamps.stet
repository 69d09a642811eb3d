// Reads the timestamp that diff puts after a name on a --- or +++ line.

import time

const local_time_size = "1970-01-01 00:00:00".size

// Separates a name from any timestamp. The tab between them is spaces in a diff that was copied
// from a terminal.
internal fn cut_stamp(field: [u8]) -> ([u8], [u8]?) {
  if field.has('\t') { return field.cut('\t') }
  for at in reverse 0..field.size {
    if field[at] == ' ' and local_time(field[at + 1..]) is not none {
      return (field[..at].trim_end(), field[at + 1..])
    }
  }

  (field, none)
}

// Reads the date and time that a timestamp starts with, as if they were in UTC.
fn local_time(stamp: [u8]) -> Moment? {
  time.parse(concat([(try stamp.slice(0, local_time_size)).replace(" ", "T"), "Z"]))
}

// Whether a timestamp is exactly the start of 1970, in its own time zone.
internal fn is_epoch(stamp: [u8]) -> Bool {
  local = local_time(stamp) else return false
  (fraction, zone) = stamp[local_time_size..].trim_end().cut(' ')
  if local.seconds() % 60 != 0 or fraction.any(byte => byte is '1'..='9') { return false }

  // At the epoch, a clock shows just its zone's offset. If no zone is given, any real one will do.
  minutes = local.seconds() / 60
  offset = zone else return minutes % 15 == 0 and minutes.abs() <= 14 * 60
  offset.replace(":", "").to_int() == minutes / 60 * 100 + minutes % 60
}
