// A list that's kept in chunks, which its copies share. Changing its end only copies the last chunk
// and the list of chunks.

const chunk_size = 256

// Every chunk but the last is full.
pub type SharedList<T: Owned + Copy> { chunks: Frozen<List<Frozen<List<T>>>> }

pub fn SharedList.new() -> SharedList<T> { SharedList { chunks: Frozen.of([]) } }

pub fn SharedList.size(self) -> Int {
  last = @chunks.last() else return 0
  (@chunks.size - 1) * chunk_size + last.size
}

pub fn SharedList.get(self, index: Size) -> read T? {
  (try @chunks.get(index / chunk_size)).get(index % chunk_size)
}

// Replaces all the items from an index on by one.
pub fn SharedList.end_with(edit self, index: Size, take item: T) {
  require index <= @size()

  last = index / chunk_size
  @chunks.edit_value(chunks => {
    chunks.truncate(last + 1)
    if chunks.size == last { chunks.push(Frozen.of([])) }
    chunks[last].edit_value(chunk => {
      chunk.truncate(index % chunk_size)
      chunk.push(item)
    })
  })
}
