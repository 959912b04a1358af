// The new writer, for the format in legacy/kitman.h. A Manifest has no field for a group or a lot.
import time { Date }
import ./kits { KitNumber, Shipment, max_kits_per_shipment }

// The old reader needs an alias, so every row has this one. The old writer never uses it.
const neutral_alias = "L00000"
const neutral_padding = "       "

const columns = 40
const line_size = columns + 1

pub data Manifest { shipment: Shipment, kits: List<KitNumber>, expiry: Date }
  where 1 <= kits.size <= max_kits_per_shipment

pub fn Manifest.text(self) -> Text {
  // Between the header and the trailer, there's one row for each kit and nothing else.
  claim result.size == line_size * (@kits.size + 2)
  claim every at in 0..@kits.size {
    row_shows(result.bytes, line_size * (at + 1), @kits[at], @expiry)
  }

  var text = line("H KITMAN1 {@shipment.name.pad_end(12)} {@shipment.site}")
  for at, number in @kits {
    invariant text.size == line_size * (at + 1)
    invariant every done in 0..at {
      row_shows(text.bytes, line_size * (done + 1), @kits[done], @expiry)
    }

    text.add(row(at + 1, number, @expiry))
  }

  total = text.bytes.sum(byte => Int(byte))
  text + line("T {@kits.size.zero_pad(5)} {total.zero_pad(10)}")
}

// Whether the row that begins at `start` has this kit and expiry where the old reader looks.
spec fn row_shows(text: [u8], start: Int, number: Int, expiry: Date) -> Bool {
  appears_at(text, zero_padded(number, 8), start + 8)
    and appears_at(
      text,
      zero_padded(expiry.year * 10_000 + expiry.month * 100 + expiry.day, 8),
      start + 24,
    )
}

fn row(position: Int, number: KitNumber, expiry: Date) -> Text {
  require 1 <= position <= max_kits_per_shipment
  claim result.size == line_size and row_shows(result.bytes, 0, number, expiry)

  date = expiry.year * 10_000 + expiry.month * 100 + expiry.day
  start = "K {position.zero_pad(5)} {number.zero_pad(8)}"
  "{start} {neutral_alias} {date.zero_pad(8)} {neutral_padding}\n"
}

fn line(start: Str) -> Text {
  require start.size <= columns
  claim result.size == line_size

  start + " ".repeat(columns - start.size) + "\n"
}
