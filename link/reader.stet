// Picks the packets for one address out of a stream of symbols, and steps over the triggers in
// them.

must only panic explicitly

import ./packet { Address, Channel, address_size, checksum_size, header_size }
import ./symbol { Symbol, dark, is_byte, packet_end, packet_start, trigger_start }
import ./trigger { frame_size }

// Why a packet was dropped.
pub type Flaw = damaged | larger_than_buffer

pub type Found = packet(Channel) | dropped(Flaw) | darkness

// The reader is also `between` packets during one that's for another address or has been dropped.
type State = unlit | between | inside

pub type Reader {
  pub readonly address: Address,
  buffer: List<u8>,
  filled: Size = 0,
  state: State = :unlit,

  // How many symbols are left of a trigger that has cut into the packet.
  to_skip: Size = 0,
}
  claim @filled <= @buffer.size

pub fn Reader.new(address: Address, max_payload: u32) -> Reader {
  Reader { address, buffer: List.filled(header_size + Int(max_payload) + checksum_size, u8(0)) }
}

// Reads up to and including the first symbol that finds something, or else all of them. Returns how
// many it read, and what it found.
pub fn Reader.scan(edit self, symbols: [Symbol]) -> (Size, Found?) {
  claim min(1, symbols.size) <= result.0 <= symbols.size

  var at: Size = 0
  while at < symbols.size {
    at += @take_run(symbols[at..])
    if at == symbols.size { break }
    at += 1
    if @step(symbols[at - 1]) is some(found) { return (at, found) }
  }

  (at, none)
}

// The payload of the packet that the last scan found.
pub fn Reader.payload(self) -> [u8] {
  @buffer.slice(header_size, @filled - checksum_size) else panic("no packet has been found")
}

// The fast path, which takes all the symbols at the front that leave the state as it is.
fn Reader.take_run(edit self, symbols: [Symbol]) -> Size {
  claim result <= symbols.size

  match @state {
    :unlit => symbol.count_leading(symbols, dark)
    :between => symbol.count_before(symbols, packet_start, dark)
    :inside => {
      if @to_skip > 0 or @filled < address_size { return 0 }
      count = symbol.copy_leading_bytes(symbols, edit @buffer[@filled..])
      @filled += count
      count
    }
  }
}

fn Reader.step(edit self, next: Symbol) -> Found? {
  if next == dark {
    return if replace(edit @state, :unlit) is :unlit { none } else { :darkness }
  }

  if next == packet_start { return @begin() }
  if @state is not :inside { return @abandon(:damaged) }

  // A trigger is skipped whether or not it passes its check, so its damage spares the packet.
  if @to_skip > 0 {
    @to_skip -= 1
    return none
  }

  if next == trigger_start {
    @to_skip = frame_size - 1
    return none
  }

  if is_byte(next) { return @store(u8(next)) }
  if next == packet_end { @finish() } else { @abandon(:damaged) }
}

fn Reader.begin(edit self) -> Found? {
  unfinished = @abandon(:damaged)
  (@state, @filled, @to_skip) = (:inside, 0, 0)
  unfinished
}

fn Reader.store(edit self, byte: u8) -> Found? {
  if @filled == @buffer.size { return @abandon(:larger_than_buffer) }
  @buffer[@filled] = byte
  @filled += 1
  if @filled == address_size and packet.address_of(@buffer) != @address { @state = :between }
  none
}

fn Reader.finish(edit self) -> Found? {
  channel = packet.check(@buffer[..@filled]) else return @abandon(:damaged)
  @state = :between
  :packet(channel)
}

// Waits for the next packet. The flaw is only reported if a packet for this address was under way.
fn Reader.abandon(edit self, flaw: Flaw) -> Found? {
  was_inside = replace(edit @state, :between) is :inside
  if was_inside and @filled >= address_size { :dropped(flaw) } else { none }
}
