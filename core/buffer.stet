// Bytes in a block of memory that's allocated once, and never grows.

pub type Buffer { memory: List<u8>, pub readonly size: Size } where size <= memory.size

pub fn Buffer.new(capacity: Size) -> Buffer {
  Buffer { memory: List.filled(capacity, u8(0)), size: 0 }
}

pub fn Buffer.bytes(self) -> [u8] { @memory[..@size] }

pub spec fn Buffer.capacity(self) -> Int { @memory.size }

pub fn Buffer.room(self) -> Size { @memory.size - @size }

pub fn Buffer.extend(edit self, bytes: [u8]) {
  require bytes.size <= @room()
  claim @bytes() == (old self).bytes() + bytes, @capacity() == (old self).capacity()

  @memory[@size..@size + bytes.size].copy_from(bytes)
  @size += bytes.size
}

pub fn Buffer.truncate(edit self, size: Size) {
  require size <= @size

  @size = size
}
