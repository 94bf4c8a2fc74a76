// Reads a PNG of the kind that a canvas saves, with eight bits for each of red, green, blue and
// alpha. It gives those four bytes for each pixel, in rows from the top.
pub fn pixels_of(file: [u8]) -> List<u8> {
  var packed = List<u8>(), at = 8
  while file.be32(at) is some(size) {
    if file[at + 4..at + 8] == "IDAT" { packed.extend(file[at + 8..at + 8 + size]) }
    at += 12 + size
  }

  width: Int = file.be32(16) else panic("a PNG has a header")
  unfilter(inflate(packed[2..]), width * 4)
}

// Each row starts by saying how its bytes were guessed from their neighbors.
fn unfilter(rows: [u8], stride: Int) -> List<u8> {
  var pixels = List<u8>()
  for y in 0..rows.size / (stride + 1) {
    row = rows[y * (stride + 1)..]
    for x in 0..stride {
      left: Int = if x >= 4 { pixels[pixels.size - 4] } else { 0 }
      above: Int = if y > 0 { pixels[pixels.size - stride] } else { 0 }
      corner: Int = if x >= 4 and y > 0 { pixels[pixels.size - stride - 4] } else { 0 }
      guess = match row[0] {
        0 => 0
        1 => left
        2 => above
        3 => (left + above) / 2
        else => [left, above, corner].sorted_by(near => (left + above - corner - near).abs())[0]
      }

      pixels.push(u8.wrap(guess + row[1 + x]))
    }
  }

  pixels
}

// The rest follows RFC 1951.
type Bits { bytes: [u8], at: Int = 0 }

fn Bits.number(edit self, count: Int) -> Int {
  var number = 0
  for k in 0..count {
    number += ((Int(@bytes[@at / 8]) >> (@at % 8)) & 1) << k
    @at += 1
  }

  number
}

// Gives each symbol its code, which is written with a 1 in front to mark its length.
fn codes_for(lengths: [Int]) -> Map<Int, Int> {
  var symbols = Map<Int, Int>(), code = 1
  for wanted in 1..=15 {
    code *= 2
    for symbol, length in lengths {
      if length == wanted { symbols[replace(edit code, code + 1)] = symbol }
    }
  }

  symbols
}

fn Bits.symbol(edit self, codes: Map<Int, Int>) -> Int {
  var code = 1
  loop {
    code = code * 2 + @number(1)
    if codes.get(code) is some(symbol) { return symbol }
  }
}

// A block's codes for bytes and lengths, and its codes for distances.
fn Bits.codes(edit self) -> (Map<Int, Int>, Map<Int, Int>) {
  (letters, distances, listed) = (@number(5) + 257, @number(5) + 1, @number(4) + 4)
  order = [16, 17, 18, 0, 8, 7, 9, 6, 10, 5, 11, 4, 12, 3, 13, 2, 14, 1, 15]
  var header = List.filled(19, 0), lengths = List<Int>()
  for k in 0..listed { header[order[k]] = @number(3) }
  codes = codes_for(header)
  while lengths.size < letters + distances {
    (count, length) = match @symbol(codes) {
      16 => (3 + @number(2), lengths[lengths.size - 1])
      17 => (3 + @number(3), 0)
      18 => (11 + @number(7), 0)
      single => (1, single)
    }

    lengths.grow_by(count, length)
  }

  (codes_for(lengths[..letters]), codes_for(lengths[letters..]))
}

fn fixed_codes() -> (Map<Int, Int>, Map<Int, Int>) {
  lengths = List.filled(144, 8) + List.filled(112, 9) + List.filled(24, 7) + List.filled(8, 8)
  (codes_for(lengths), codes_for(List.filled(30, 5)))
}

// Each `group` of symbols stands for numbers that are twice as far apart as the last group's.
fn Bits.span(edit self, symbol: Int, group: Int) -> Int {
  extra = symbol / group - 1
  if extra <= 0 { symbol } else { ((group + symbol % group) << extra) + @number(extra) }
}

fn inflate(bytes: [u8]) -> List<u8> {
  var bits = Bits { bytes }, out = List<u8>(), is_last = false
  while not is_last {
    is_last = bits.number(1) == 1
    kind = bits.number(2)
    if kind == 0 {
      bits.at = bits.at.ceil_div(8) * 8
      for _ in 0..(bits.number(32) & 0xffff) { out.push(u8(bits.number(8))) }
      continue
    }

    (letters, distances) = if kind == 1 { fixed_codes() } else { bits.codes() }
    loop {
      match bits.symbol(letters) {
        256 => break
        byte if byte < 256 => out.push(u8(byte))
        symbol => {
          length = if symbol == 285 { 258 } else { 3 + bits.span(symbol - 257, 4) }
          distance = bits.symbol(distances)
          back = 1 + bits.span(distance, 2)
          for _ in 0..length { out.push(out[out.size - back]) }
        }
      }
    }
  }

  out
}
