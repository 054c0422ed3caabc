// The events that are still to come. Those due at the same time come in the order they were added.
import ./split { Cycles }

data Entry<T> { time: Cycles, order: Int, event: T }

const room_kept = 1024  // A timeline that has had no more entries than this never gives room back.

pub type Timeline<T> {
  entries: Heap<Entry<T>> = Heap(),
  added: Int = 0,
  most: Size = 0,  // Entries, since it last gave room back.
}

// They're in no particular order here.
pub spec fn Timeline.events(self) -> [T] { @entries.items().map(entry => entry.event) }

pub fn Timeline.new<T>() -> Timeline<T> { Timeline<T> {} }

pub fn Timeline.add(edit self, time: Cycles, take event: T) {
  claim is_permutation(@events(), (old self).events() + [event])

  @entries.push(Entry { time, order: @added, event }, (a, b) => a.is_before(b))
  @added += 1
  @most = max(@most, @entries.size)
}

pub fn Timeline.next_time(self) -> Cycles? { @entries.peek()?.time }

// Removes the next event, if its time has come.
pub fn Timeline.pop_due(edit self, now: Cycles) -> T? {
  claim match result {
    some(event) => is_permutation((old self).events(), @events() + [event])
    none => identical(self, old self)
  }

  if try @next_time() > now { return none }
  entry = try @entries.pop((a, b) => a.is_before(b))
  if @most > room_kept and @entries.size < @most / 4 {
    @entries.shrink_to_fit()
    @most = @entries.size
  }

  take entry.event
}

fn Entry.is_before(self, other: Entry<T>) -> Bool { (@time, @order) < (other.time, other.order) }

test "events come by time, and then in the order they were added" (times: List<u8>) {
  var timeline = Timeline.new<Int>(), seen = List<Int>()
  for at, time in times { timeline.add(Int(time) % 4, at) }
  for now in 0..4 {
    while timeline.pop_due(now) is some(at) {
      expect times[at] % 4 == now
      seen.push(at)
    }
  }

  expect seen == List.filled_by(times.size, at => at).sorted_by(at => times[at] % 4)
}
