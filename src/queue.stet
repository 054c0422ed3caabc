// A first-in, first-out queue whose memory follows what's in it. A Deque keeps the room for the
// most that it has ever held, and needs three times its items' room while it grows. So this keeps
// its items in chunks, and frees each one that it has emptied.

const chunk_size = 32  // It's small because each server has a queue, which keeps its last chunk.

pub type Queue<T> {
  front: Deque<T> = Deque(),
  rest: Deque<Deque<T>> = Deque(),
  most_chunks: Size = 0,  // In `rest`, since that last gave room back.
}
  claim if @front.is_empty() { @rest.is_empty() }
  claim every chunk in @rest { not chunk.is_empty() }

pub spec fn Queue.items(self) -> [T] {
  opaque

  @front.items() + items_in(@rest)
}

spec fn items_in<T>(chunks: Deque<Deque<T>>) -> [T] {
  chunks.items().flat_map(chunk => chunk.items())
}

pub fn Queue.new<T>() -> Queue<T> { Queue<T> {} }

pub inline fn Queue.is_empty(self) -> Bool {
  claim result == @items().is_empty()

  @front.is_empty()
}

pub inline fn Queue.first(self) -> read T {
  claim not @items().is_empty() and identical(result, @items()[0])

  @front[0]
}

pub inline fn Queue.push(edit self, take item: T) {
  claim identical(@items(), (old self).items() + [item])

  if @rest.is_empty() and @front.size < chunk_size { return @front.push_back(item) }
  push_to_last(edit @rest, item)
  @most_chunks = max(@most_chunks, @rest.size)
}

fn push_to_last<T>(edit chunks: Deque<Deque<T>>, take item: T) {
  claim identical(items_in(chunks), items_in(old chunks) + [item])

  if edit chunks.last() is some(last) and last.size < chunk_size { return last.push_back(item) }
  var chunk = Deque<T>()
  chunk.reserve(chunk_size)
  chunk.push_back(item)
  chunks.push_back(chunk)
}

pub inline fn Queue.pop(edit self) -> T? {
  claim match result {
    some(item) => identical([item] + @items(), (old self).items())
      and identical(@items(), (old self).items()[1..])
    none => (old self).items().is_empty() and @items().is_empty()
  }

  item = try @front.pop_front()
  if @front.is_empty() and @rest.pop_front() is some(chunk) {
    @front = chunk
    if @rest.size < @most_chunks / 4 {
      @rest.shrink_to_fit()
      @most_chunks = @rest.size
    }
  }

  item
}

test "items come out in the order they went in" (bursts: List<(u8, u8)>) {
  var queue = Queue.new<Int>(), pushed = 0, popped = 0
  for (pushes, pops) in bursts {
    for _ in 0..pushes {
      queue.push(pushed)
      pushed += 1
    }

    for _ in 0..min(Int(pops), pushed - popped) {
      expect queue.first() == popped and queue.pop() == popped
      popped += 1
    }

    expect queue.is_empty() == (popped == pushed)
  }
}
