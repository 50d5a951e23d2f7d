// Symbols that are waiting for the fiber, in memory that's allocated once.

import ./symbol { Symbol }

// There are twice as many slots as the capacity, so that symbols seldom have to move to the front.
pub type Queue { slots: List<Symbol>, start: Size, end: Size, pub readonly capacity: Size }
  claim @start <= @end <= @slots.size and @end - @start <= @capacity <= @slots.size

pub fn Queue.new(capacity: Size) -> Queue {
  claim result.waiting().is_empty() and result.capacity == capacity

  Queue { slots: List.filled(2 * capacity, Symbol(0)), start: 0, end: 0, capacity }
}

// Returns the symbols in the order that they'll leave.
pub fn Queue.waiting(self) -> [Symbol] { @slots[@start..@end] }

pub fn Queue.size(self) -> Int { @end - @start }

pub fn Queue.room(self) -> Int { @capacity - @size() }

pub fn Queue.push(edit self, symbols: [Symbol]) {
  require symbols.size <= @room()

  claim @waiting() == (old self).waiting() + symbols and @capacity == old @capacity

  @make_space(symbols.size)
  @slots[@end..@end + symbols.size].copy_from(symbols)
  @end += symbols.size
}

pub fn Queue.push_bytes(edit self, bytes: [u8]) {
  require bytes.size <= @room()

  claim @waiting() == (old self).waiting() + symbol.of_bytes(bytes) and @capacity == old @capacity

  @make_space(bytes.size)
  symbol.from_bytes(bytes, edit @slots[@end..@end + bytes.size])
  @end += bytes.size
}

// Moves as many symbols as fit to the front of the output, and returns how many that was.
pub fn Queue.drain(edit self, edit output: [Symbol]) -> Size {
  claim result == min(output.size, (old self).size()) and @capacity == old @capacity
  claim output[..result] == (old self).waiting()[..result]
  claim @waiting() == (old self).waiting()[result..]

  count = min(output.size, @size())
  if count == 0 { return 0 }  // This is common, and even an empty copy takes time.
  output[..count].copy_from(@waiting()[..count])
  @start += count
  count
}

// Removes symbols from the front.
pub fn Queue.discard(edit self, count: Size) {
  require count <= @size()

  claim @waiting() == (old self).waiting()[count..] and @capacity == old @capacity

  @start += count
  if @start == @end { (@start, @end) = (0, 0) }  // Using the same slots again spares the cache.
}

// Removes all but the symbols from the position `start` up to `end`.
pub fn Queue.keep(edit self, start: Size, end: Size) {
  require start <= end <= @size()

  claim @waiting() == (old self).waiting()[start..end] and @capacity == old @capacity

  @end = @start + end
  @discard(start)
}

fn Queue.make_space(edit self, count: Size) {
  claim @waiting() == (old self).waiting() and @capacity == old @capacity
  claim if count <= @room() { @end + count <= @slots.size }

  if @end + count <= @slots.size { return }
  @slots.copy_items(@start, 0, @end - @start)
  @end -= @start
  @start = 0
}
