// The slots of the stored records of one rank, from the oldest to the newest.
//
// A record's index counts the records that were pushed before it, so it stays the same when they're
// popped.

pub type Queue {
  ring: List<Size>,
  head: Size = 0,  // Where the oldest is in the ring.

  // The records that are still stored have the indexes first..next.
  pub readonly first: Size = 0,
  pub readonly next: Size = 0,

  pub readonly pushed: ProofOnly<List<Size>> = proof_only([]),  // The slot that each index had.
}
  claim @head < @ring.size, @first <= @next <= @first + @ring.size, @pushed.size == @next
  claim every index in @first..@next { @ring[@offset(index)] == @pushed[index] }

pub spec fn Queue.capacity(self) -> Int { @ring.size }

spec fn Queue.offset(self, index: Int) -> Int {
  offset = @head + index - @first
  if offset < @ring.size { offset } else { offset - @ring.size }
}

pub fn Queue.new(capacity: Size) -> Queue {
  require capacity >= 1

  Queue { ring: List.filled(capacity, Size(0)) }
}

pub fn Queue.is_empty(self) -> Bool { @first == @next }

pub fn Queue.get(self, index: Size) -> Size {
  proved require @first <= index < @next
  claim result == @pushed[index]

  @ring[wrap(@head + index - @first, @ring.size)]
}

pub fn Queue.push(edit self, slot: Size) {
  proved require @next - @first < @capacity(), @next < Size.largest()
  claim @pushed == old @pushed + [slot], @first == old @first, @capacity() == old @capacity()

  @ring[wrap(@head + @next - @first, @ring.size)] = slot
  @next += 1
  @pushed = proof_only(@pushed + [slot])
}

pub fn Queue.pop(edit self) -> Size {
  proved require not @is_empty()
  claim result == @pushed[old @first], @first == old @first + 1
  claim @pushed == old @pushed, @capacity() == old @capacity()

  slot = @ring[@head]
  @head = wrap(@head + 1, @ring.size)
  @first += 1
  slot
}

// Returns index % size, without the cost of a division, for an index below twice the size.
fn wrap(index: Int, size: Size) -> Int {
  if index < size { index } else { index - size }
}
