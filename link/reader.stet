// Picks the packets for one address out of a stream of symbols, and steps over the triggers in
// them.

must only panic explicitly

import ./packet { Address, Channel, address_size, checksum_size, header_size }
import ./proofs/contents { Packet, open_bytes, packets_in }
import ./symbol { Symbol, dark, is_byte, packet_end, packet_start, trigger_start }
import ./trigger { frame_size }

// Why a packet was dropped.
pub type Flaw = damaged | larger_than_buffer

pub type Found = packet(Channel) | dropped(Flaw) | darkness

// The reader is also `between` packets during one that's for another address or has been dropped.
type State = unlit | between | inside

pub type Reader {
  pub readonly address: Address,
  buffer: List<u8>,
  filled: Size = 0,
  state: State = :unlit,

  // How many symbols are left of a trigger that has cut into the packet.
  to_skip: Size = 0,

  // Every symbol that it has read.
  pub readonly seen: ProofOnly<List<Symbol>> = proof_only([]),
}
  claim @filled <= @buffer.size and @buffer.size >= header_size + checksum_size

pub fn Reader.max_payload(self) -> Int { @buffer.size - header_size - checksum_size }

// Whether it has the bytes of the packet that's under way in the line, if that could be its own.
pub spec fn Reader.follows(self, line: [Symbol]) -> Bool {
  if (@state is :unlit) == symbol.ends_lit(line) { return false }
  if open_bytes(line) is some(bytes)
      and bytes.size <= @buffer.size
      and (bytes.size < 2 or 256 * Int(bytes[0]) + bytes[1] == @address) {
    @state is :inside and @buffer[..@filled] == bytes and @to_skip == contents.to_skip(line)
  } else {
    @state is not :inside
  }
}

// The packets in the line that have its address, and fit.
pub spec fn Reader.share_of(self, line: [Symbol]) -> [Packet] {
  contents.share(packets_in(line), @address, @max_payload())
}

pub fn Reader.new(address: Address, max_payload: u32) -> Reader {
  claim result.address == address and result.max_payload() == max_payload and result.follows([])

  Reader { address, buffer: List.filled(header_size + Int(max_payload) + checksum_size, u8(0)) }
}

// Starts afresh for another address, in the memory that it has.
pub fn Reader.reset(edit self, address: Address) {
  claim @address == address and @max_payload() == (old self).max_payload() and @follows(@seen)

  (@address, @filled, @state, @seen) = (address, 0, :unlit, proof_only([]))
}

// Reads up to and including the first symbol that finds something, or else all of them. Returns how
// many it read, and what it found.
internal fn Reader.scan(edit self, symbols: [Symbol]) -> (Size, Found?) {
  proved require @follows(@seen)

  claim min(1, symbols.size) <= result.0 <= symbols.size
  claim @seen == old @seen + symbols[..result.0] and @follows(@seen)
  claim @address == old @address and @max_payload() == (old self).max_payload()

  // It finds every intact packet that it can take, with the triggers taken out, and no other.
  claim @has_found(result.1, old @seen)

  // It never misses the light going out.
  claim if symbol.ends_lit(old @seen) { (result.1 == :darkness) == symbols[..result.0].has(dark) }
  claim if result.1 is some(:packet(_)) { symbol.ends_lit(@seen) }
  claim if result.1 == :darkness {
    not symbol.ends_lit(@seen)
  } else {
    symbol.since_dark(@seen) == symbol.since_dark(old @seen) + symbols[..result.0]
  }

  var at: Size = 0
  while at < symbols.size {
    invariant at <= symbols.size and @seen == old @seen + symbols[..at] and @follows(@seen)
    invariant if symbol.ends_lit(old @seen) { not symbols[..at].has(dark) }

    at += @take_run(symbols[at..])
    if at == symbols.size { break }
    at += 1
    if @step(symbols[at - 1]) is some(found) { return (at, found) }
  }

  (at, none)
}

// Whether its share has grown since `earlier` by just what it says that it found.
pub spec fn Reader.has_found(self, found: Found?, earlier: [Symbol]) -> Bool {
  some(:packet(channel)) = found else return @share_of(@seen) == @share_of(earlier)
  if @filled < header_size + checksum_size { return false }
  @share_of(@seen) == @share_of(earlier) + [Packet { to: @address, channel, payload: @payload() }]
}

// The payload of the packet that the last scan found.
pub fn Reader.payload(self) -> [u8] {
  @buffer.slice(header_size, @filled - checksum_size) else panic("no packet has been found")
}

// The fast path, which takes all the symbols at the front that leave the state as it is.
fn Reader.take_run(edit self, symbols: [Symbol]) -> Size {
  proved require @follows(@seen)

  claim result <= symbols.size and @seen == old @seen + symbols[..result] and @follows(@seen)
  claim @has_found(none, old @seen)
  claim symbol.since_dark(@seen) == symbol.since_dark(old @seen) + symbols[..result]

  taken = match @state {
    :unlit => symbol.count_leading(symbols, dark)
    :between => symbol.count_before(symbols, packet_start, dark)
    :inside => {
      if @to_skip > 0 or @filled < address_size { return 0 }
      count = symbol.copy_leading_bytes(symbols, edit @buffer[@filled..])
      proof contents.bytes_are_added(@seen, @buffer[@filled..@filled + count])
      @filled += count
      count
    }
  }

  proof if @state is not :inside { nothing_begins(self, symbols[..taken]) }
  proof symbol.light_is_not_lost(@seen, symbols[..taken])
  @seen = proof_only(@seen + symbols[..taken])
  taken
}

fn Reader.step(edit self, next: Symbol) -> Found? {
  proved require @follows(@seen)

  claim @seen == old @seen + [next] and @follows(@seen) and @has_found(result, old @seen)

  @seen = proof_only(@seen + [next])
  if next == dark {
    return if replace(edit @state, :unlit) is :unlit { none } else { :darkness }
  }

  if next == packet_start { return @begin() }
  if @state is not :inside { return @abandon(:damaged) }

  // A trigger is skipped whether or not it passes its check, so its damage spares the packet.
  if @to_skip > 0 {
    @to_skip -= 1
    return none
  }

  if next == trigger_start {
    @to_skip = frame_size - 1
    return none
  }

  if is_byte(next) { return @store(u8(next)) }
  if next == packet_end { @finish() } else { @abandon(:damaged) }
}

fn Reader.begin(edit self) -> Found? {
  unfinished = @abandon(:damaged)
  (@state, @filled, @to_skip) = (:inside, 0, 0)
  unfinished
}

fn Reader.store(edit self, byte: u8) -> Found? {
  if @filled == @buffer.size { return @abandon(:larger_than_buffer) }
  @buffer[@filled] = byte
  @filled += 1
  if @filled == address_size and packet.address_of(@buffer) != @address { @state = :between }
  none
}

fn Reader.finish(edit self) -> Found? {
  channel = packet.check(@buffer[..@filled]) else return @abandon(:damaged)
  @state = :between
  :packet(channel)
}

// Waits for the next packet. The flaw is only reported if a packet for this address was under way.
fn Reader.abandon(edit self, flaw: Flaw) -> Found? {
  was_inside = replace(edit @state, :between) is :inside
  if was_inside and @filled >= address_size { :dropped(flaw) } else { none }
}

proof fn nothing_begins(reader: Reader, more: [Symbol]) {
  require reader.follows(reader.seen), reader.state is not :inside
  require every next in more {
    next != packet_start and (next == dark) == (reader.state is :unlit)
  }

  claim reader.follows(reader.seen + more)
  claim reader.share_of(reader.seen + more) == reader.share_of(reader.seen)

  if more.size > 0 { nothing_begins(reader, more[..more.size - 1]) }
}
