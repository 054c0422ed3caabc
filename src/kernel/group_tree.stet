// Threads that are next to each other in the ready queue, and that are each in the middle of a long
// step. A group is a balanced tree, so all its members can be given turns at once, and the one that
// needs attention can be found in a few steps.
import ../kernel { ThreadId }

pub type GroupId = index of Groups.nodes

// A place in the ready queue.
pub type Waiting = thread(ThreadId) | group(GroupId)

pub type Shape = one(ThreadId) | pair(GroupId, GroupId)

pub data Group {
  shape: Shape,
  size: Size = 1,
  height: Size = 0,
  turns_left: Int,      // How many whole turns every member can take, without finishing its step.
  turns_owed: Int = 0,  // Those that every member has taken, besides any in the groups below.
  parent: GroupId? = none,
  is_in_use: Bool = true,
}

pub type Groups {
  pub readonly members: Size = 0,
  nodes: List<Group> = [],
  unused: List<GroupId> = [],
}

pub fn Groups.new() -> Groups { Groups {} }

pub fn Groups.at(self, id: GroupId) -> read Group { @nodes[id] }

// Makes a group of one thread.
pub fn Groups.single(edit self, thread: ThreadId, turns_left: Int) -> GroupId {
  @members += 1
  @add(Group { shape: :one(thread), turns_left })
}

// Puts a group at the back of the ready queue, joined with any there that aren't much taller. So
// the groups that a lap has taken apart come together again.
pub fn Groups.push(edit self, edit ready: Deque<Waiting>, id: GroupId) {
  claim every thread: ThreadId {
    if (old ready).items().has(:thread(thread)) { ready.items().has(:thread(thread)) }
  }

  some(:group(last)) = ready.last() else return ready.push_back(:group(id))
  taller_by = @nodes[id].height - @nodes[last].height
  if taller_by < -1 {
    ready.push_back(:group(id))
  } else if taller_by > 1 and @nodes[id].shape is :pair(first, second) {
    @open(id)
    @push(edit ready, first)
    @push(edit ready, second)
  } else {
    ready.pop_back()
    @push(edit ready, @pair(last, id))
  }
}

// The heights have to be close, to keep the group balanced.
fn Groups.pair(edit self, first: GroupId, second: GroupId) -> GroupId {
  require (@nodes[first].height - @nodes[second].height).abs() <= 1

  (a, b) = (@nodes[first], @nodes[second])
  id = @add(Group {
    shape: :pair(first, second),
    size: a.size + b.size,
    height: max(a.height, b.height) + 1,
    turns_left: min(a.turns_left, b.turns_left),
  })

  @nodes[first].parent = id
  @nodes[second].parent = id
  id
}

fn Groups.add(edit self, group: Group) -> GroupId {
  if @unused.pop() is some(id) {
    @nodes[id] = group
    return id
  }

  @nodes.push(group)
  GroupId.at(@nodes, @nodes.size - 1)
}

pub fn Groups.give_turns(edit self, id: GroupId, turns: Int) {
  edit group = @nodes[id]
  group.turns_left -= turns
  group.turns_owed += turns
}

// Takes apart a group that isn't in another. A pair's halves inherit its turns, but a single
// thread's are lost unless they've been collected.
pub fn Groups.open(edit self, id: GroupId) {
  match @nodes[id].shape {
    :one(_) => @members -= 1
    :pair(first, second) => {
      @hand_down(id, first, second)
      @nodes[first].parent = none
      @nodes[second].parent = none
    }
  }

  @nodes[id].is_in_use = false
  @unused.push(id)
}

fn Groups.hand_down(edit self, id: GroupId, first: GroupId, second: GroupId) {
  turns = replace(edit @nodes[id].turns_owed, 0)
  @give_turns(first, turns)
  @give_turns(second, turns)
}

// Returns the turns that a group of one has taken since they were last collected.
pub fn Groups.collect_turns(edit self, single: GroupId) -> Int {
  var turns = 0, next: GroupId? = single
  while next is some(id) {
    turns += @nodes[id].turns_owed
    next = @nodes[id].parent
  }

  @nodes[single].turns_owed -= turns
  turns
}

// The same, for every member of every group.
pub fn Groups.collect_all_turns(edit self) -> List<(ThreadId, Int)> {
  var collected = List<(ThreadId, Int)>(), pending = List<GroupId>()
  for id: GroupId, group in @nodes {
    if group.is_in_use and group.parent is none { pending.push(id) }
  }

  while pending.pop() is some(id) {
    match @nodes[id].shape {
      :one(thread) => collected.push((thread, replace(edit @nodes[id].turns_owed, 0)))
      :pair(first, second) => {
        @hand_down(id, first, second)
        pending.extend([second, first])
      }
    }
  }

  collected
}
