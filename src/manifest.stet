// The new writer, for the format in legacy/kitman.h. A Manifest has no field for a group or a lot.
import time { Date }
import ./kits { KitNumber, Shipment, max_kits_per_shipment }

// How every manifest begins, whichever writer made it.
pub const signature = "H KITMAN1 "

// The old reader needs an alias, so every row has this one. The old writer never uses it.
const neutral_alias = "L00000"
const neutral_padding = "       "

const columns = 40
const line_size = columns + 1

pub data Manifest { shipment: Shipment, kits: List<KitNumber>, expiry: Date }
  where 1 <= kits.size <= max_kits_per_shipment

pub fn Manifest.text(self) -> Text {
  claim result == laid_out(self)

  // Between the header and the trailer, there's one row for each kit and nothing else.
  claim result.size == line_size * (@kits.size + 2)
  claim every at in 0..@kits.size {
    row_shows(result.bytes, line_size * (at + 1), @kits[at], @expiry)
  }

  var text = header(@shipment)
  for at, number in @kits {
    invariant text == up_to_row(self, at)
    invariant text.size == line_size * (at + 1)
    invariant every done in 0..at {
      row_shows(text.bytes, line_size * (done + 1), @kits[done], @expiry)
    }

    text.add(row(at + 1, number, @expiry))
  }

  total = text.bytes.sum(byte => Int(byte))
  text + line("T {@kits.size.zero_pad(5)} {total.zero_pad(10)}")
}

// Every byte of a manifest, from the picture in legacy/kitman.h. It shares no constant with the
// code.
pub spec fn laid_out(manifest: Manifest) -> [u8] {
  body = up_to_row(manifest, manifest.kits.size)
  total = body.sum(byte => Int(byte))
  body
    + "T "
    + zero_padded(manifest.kits.size, 5)
    + " "
    + zero_padded(total, 10)
    + spaces(22)
    + "\n"
}

// The header, and then a row for each of the first `count` kits.
spec fn up_to_row(manifest: Manifest, count: Int) -> [u8] {
  decreases count

  if count <= 0 or count > manifest.kits.size { return header_bytes(manifest.shipment) }
  up_to_row(manifest, count - 1) + row_bytes(count, manifest.kits[count - 1], manifest.expiry)
}

spec fn header_bytes(to: Shipment) -> [u8] {
  "H KITMAN1 " + name_bytes(to.name) + " " + name_bytes(to.site) + spaces(5) + "\n"
}

spec fn row_bytes(position: Int, number: Int, expiry: Date) -> [u8] {
  date = zero_padded(expiry.year * 10_000 + expiry.month * 100 + expiry.day, 8)
  "K " + zero_padded(position, 5) + " " + zero_padded(number, 8) + " L00000 " + date + "        \n"
}

spec fn name_bytes(name: [u8]) -> [u8] { name + spaces(12 - name.size) }

spec fn spaces(count: Int) -> [u8] { repeated_byte(' ', count) }

// Whether the row that begins at `start` has this kit and expiry where the old reader looks.
spec fn row_shows(text: [u8], start: Int, number: Int, expiry: Date) -> Bool {
  appears_at(text, zero_padded(number, 8), start + 8)
    and appears_at(
      text,
      zero_padded(expiry.year * 10_000 + expiry.month * 100 + expiry.day, 8),
      start + 24,
    )
}

fn header(to: Shipment) -> Text {
  claim result == header_bytes(to) and result.size == line_size

  prove to.name.char_count() == to.name.size
  line("{signature}{to.name.pad_end(12)} {to.site}")
}

fn row(position: Int, number: KitNumber, expiry: Date) -> Text {
  require 1 <= position <= max_kits_per_shipment
  claim result == row_bytes(position, number, expiry)
  claim result.size == line_size and row_shows(result.bytes, 0, number, expiry)

  date = expiry.year * 10_000 + expiry.month * 100 + expiry.day
  start = "K {position.zero_pad(5)} {number.zero_pad(8)}"
  "{start} {neutral_alias} {date.zero_pad(8)} {neutral_padding}\n"
}

fn line(start: Str) -> Text {
  require start.size <= columns
  claim result.size == line_size
  claim result == start + spaces(columns - start.size) + "\n"

  start + " ".repeat(columns - start.size) + "\n"
}
