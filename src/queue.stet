// A first-in, first-out queue whose memory follows what's in it. A Deque keeps the room for the
// most that it has ever held, which adds up when there's one for each server.

const room_kept = 16  // A queue that has held no more than this never gives room back.

pub type Queue<T> {
  front: Deque<T> = Deque(),
  most: Size = 0,  // Its greatest size since it last gave room back.
}

pub spec fn Queue.items(self) -> [T] { @front.items() }

pub fn Queue.new<T>() -> Queue<T> { Queue<T> {} }

pub inline fn Queue.is_empty(self) -> Bool { @front.is_empty() }

pub inline fn Queue.first(self) -> read T { @front[0] }

pub fn Queue.push(edit self, take item: T) {
  claim identical(@items(), (old self).items() + [item])

  @front.push_back(item)
  @most = max(@most, @front.size)
}

pub fn Queue.pop(edit self) -> T? {
  claim match result {
    some(item) => identical([item] + @items(), (old self).items())
    none => (old self).items().is_empty() and @items().is_empty()
  }

  item = @front.pop_front()
  if @most > room_kept and @front.size < @most / 4 {
    @front.shrink_to_fit()
    @most = @front.size
  }

  item
}

test "items come out in the order they went in" (bursts: List<(u8, u8)>) {
  var queue = Queue.new<Int>(), pushed = 0, popped = 0
  for (pushes, pops) in bursts {
    for _ in 0..pushes {
      queue.push(pushed)
      pushed += 1
    }

    for _ in 0..min(Int(pops), pushed - popped) {
      expect queue.first() == popped and queue.pop() == popped
      popped += 1
    }

    expect queue.is_empty() == (popped == pushed)
  }
}
