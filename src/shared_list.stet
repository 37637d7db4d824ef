// A list that's kept in chunks, which its copies share. Changing its end only copies the last chunk
// and the list of chunks.

const chunk_size = 256

pub type SharedList<T: Owned + Copy> { chunks: Frozen<List<Frozen<List<T>>>> }
  claim every at, chunk in @chunks {
    chunk.size == chunk_size or (at == @chunks.size - 1 and chunk.size < chunk_size)
  }

pub fn SharedList.new() -> SharedList<T> {
  claim result.size() == 0

  SharedList { chunks: Frozen.of([]) }
}

pub fn SharedList.size(self) -> Int {
  last = @chunks.last() else return 0
  (@chunks.size - 1) * chunk_size + last.size
}

pub fn SharedList.get(self, index: Size) -> read T? {
  claim (result is not none) == (index < @size())

  (try @chunks.get(index / chunk_size)).get(index % chunk_size)
}

// Replaces all the items from an index on by one.
pub fn SharedList.end_with(edit self, index: Size, take item: T) {
  require index <= @size()
  claim @size() == index + 1 and identical(@get(index), some(old item))
  claim every earlier in 0..index { identical(@get(earlier), (old self).get(earlier)) }

  last = index / chunk_size
  @chunks.edit_value(chunks => {
    chunks.truncate(last + 1)
    if chunks.size == last { chunks.push(Frozen.of([])) }
    chunks[last].edit_value(chunk => {
      chunk.truncate(index % chunk_size)
      chunk.push(item)
    })
  })
}
