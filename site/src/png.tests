// Reads the kind of PNG that Chromium saves from a canvas.
import gzip

// Each row is a byte for its filter, and then four for each pixel.
pub type Image { pub readonly width: Int, pub readonly height: Int, rows: List<u8> }

pub fn decode(file: [u8]) -> Image {
  // It has 8 bits a channel, with opacity, and isn't interlaced.
  expect file[1..4] == "PNG".bytes and file[24..29] == [8, 6, 0, 0, 0]
  var packed = List<u8>(), at = 8
  while at < file.size {
    size = number_at(file, at)
    if file[at + 4..at + 8] == "IDAT".bytes { packed.extend(file[at + 8..at + 8 + size]) }
    at += size + 12
  }

  (width, height) = (number_at(file, 16), number_at(file, 20))
  var rows = gzip.decompress(packed, format: :zlib)
  unfilter(edit rows, 1 + 4 * width)
  Image { width, height, rows }
}

fn number_at(file: [u8], at: Int) -> Int { Int(file.be32(at) else panic("the file is cut short")) }

// Each byte is saved as its difference from a guess that's made from its neighbors.
fn unfilter(edit rows: List<u8>, stride: Int) {
  for y in 0..rows.size / stride {
    filter = rows[y * stride]
    for x in 1..stride {
      at = y * stride + x
      left = if x > 4 { Int(rows[at - 4]) } else { 0 }
      above = if y > 0 { Int(rows[at - stride]) } else { 0 }
      corner = if x > 4 and y > 0 { Int(rows[at - stride - 4]) } else { 0 }
      guess = match filter {
        0 => 0
        1 => left
        2 => above
        3 => (left + above) / 2
        else => [left, above, corner].min_by(it => (left + above - corner - it).abs()) else left
      }

      rows[at] = u8.wrap(Int(rows[at]) + guess)
    }
  }
}

pub fn Image.color_at(self, x: Int, y: Int) -> Text {
  at = y * (1 + 4 * @width) + 1 + 4 * x
  "#{@rows[at].hex(2)}{@rows[at + 1].hex(2)}{@rows[at + 2].hex(2)}"
}
