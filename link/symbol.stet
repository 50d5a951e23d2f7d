// What a fiber carries in one tick.

// A symbol as an 8b/10b transceiver presents it: a byte, with bit 8 set if it's a control code.
// Any value that isn't a byte or one of the constants below counts as damage.
pub type Symbol = u16

pub const idle: Symbol = 0x1bc           // K28.5
pub const packet_start: Symbol = 0x1fb   // K27.7
pub const packet_end: Symbol = 0x1fd     // K29.7
pub const trigger_start: Symbol = 0x15c  // K28.2
pub const trigger_end: Symbol = 0x1f7    // K23.7

// Stands for a symbol that couldn't be decoded.
pub const garbled: Symbol = 0x1fe  // K30.7

// Stands for a tick in which the transceiver sends or sees no light.
pub const dark: Symbol = 0x200

pub fn is_byte(symbol: Symbol) -> Bool { symbol <= 0xff }

pub spec fn darkness(ticks: Int) -> [Symbol] {
  claim result.size == max(ticks, 0) and every next in result { next == dark }

  range_list(0, ticks).map(_ => dark)
}

// Whether the line begins with so many dark ticks, and has no others.
pub spec fn is_dark_until(line: [Symbol], ticks: Int) -> Bool {
  0 <= ticks <= line.size and every at in 0..line.size { (line[at] == dark) == (at < ticks) }
}

pub spec fn ends_lit(line: [Symbol]) -> Bool { line.last() is some(last) and last != dark }

// The line with everything before its last dark tick blacked out.
pub spec fn since_dark(line: [Symbol]) -> [Symbol] {
  opaque

  claim result.size == line.size

  if not ends_lit(line) { return darkness(line.size) }
  since_dark(line[..line.size - 1]) + [line[line.size - 1]]
}

pub proof fn light_is_not_lost(line: [Symbol], more: [Symbol]) {
  require not more.has(dark) or (not ends_lit(line) and every next in more { next == dark })

  claim since_dark(line + more) == since_dark(line) + more

  if more.size > 0 { light_is_not_lost(line, more[..more.size - 1]) }
}

pub spec fn of_bytes(bytes: [u8]) -> [Symbol] { bytes.map(byte => Symbol(byte)) }

pub simd fn from_bytes(bytes: [u8], edit symbols: [Symbol]) {
  require symbols.size == bytes.size

  claim symbols == of_bytes(bytes)

  for at, byte in bytes { symbols[at] = byte }
}

// Copies symbols for as long as they're bytes and there's room, and returns how many it copied.
pub simd fn copy_leading_bytes(symbols: [Symbol], edit bytes: [u8]) -> Size {
  claim result <= symbols.size and result <= bytes.size
  claim of_bytes(bytes[..result]) == symbols[..result]

  count = count_until(symbols.first_items(bytes.size), next => not is_byte(next))
  for at in 0..count { bytes[at] = u8.wrap(symbols[at]) }
  count
}

// Returns how many symbols come before the first `a` or `b`, which is all of them if there's none.
pub simd fn count_before(symbols: [Symbol], a: Symbol, b: Symbol) -> Size {
  claim result <= symbols.size
  claim every next in symbols[..result] { next != a and next != b }

  count_until(symbols, next => (next == a) | (next == b))
}

// Returns how many symbols at the front are `repeated`.
pub simd fn count_leading(symbols: [Symbol], repeated: Symbol) -> Size {
  claim result <= symbols.size
  claim every next in symbols[..result] { next == repeated }

  count_until(symbols, next => next != repeated)
}

inline fn count_until(symbols: [Symbol], stops: pure fn(Symbol) -> Bool) -> Size {
  for at, next in symbols {
    if stops(next) { return at }
  }

  symbols.size
}
