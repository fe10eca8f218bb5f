// The jobs that wait only for people and equipment, in order of rank.
//
// Each has a count of how many of its resources are in use, and can start when that's 0. A whole
// day's jobs may be waiting for one truck, so their counts are changed 64 at a time.
import ./calendar { Resource }

// A count has four bits. A booking has a person and up to 10 pieces of equipment.
const max_resources = 15

// 64 jobs, whose ranks are consecutive. Each has one bit of every word, so `counts[0]` has the
// lowest bit of all their counts.
data Group { waiting: u64 = 0, counts: [u64; 4] = [0; 4] }

fn Group.count_up(edit self, jobs: u64) {
  var carries = jobs
  for edit bits in @counts {
    bits ^= carries
    carries &= ~bits
  }
}

fn Group.count_down(edit self, jobs: u64) {
  var borrows = jobs
  for edit bits in @counts {
    bits ^= borrows
    borrows &= bits
  }
}

fn Group.able_to_start(self) -> u64 {
  @waiting & ~(@counts[0] | @counts[1] | @counts[2] | @counts[3])
}

// Returns a job's group, and its bit there.
fn locate(rank: Size) -> (Size, u64) { (rank / 64, u64(1) << (rank % 64)) }

// `wanted_by` has the waiting jobs that want one resource, by group.
data Demand { is_in_use: Bool = false, wanted_by: Map<Size, u64> = Map() }

pub type Backlog {
  groups: List<Group>,
  demands: Map<Resource, Demand> = Map(),
  promising: Heap<Size> = Heap(),  // Every group that has a job that can start is among these.
}

// Ranks are from 0 up to `size`.
pub fn Backlog.new(size: Size) -> Backlog {
  Backlog { groups: List.filled(size.ceil_div(64), Group {}) }
}

pub fn Backlog.add(edit self, rank: Size, resources: [Resource]) {
  require resources.size <= max_resources

  (group, bit) = locate(rank)
  for resource in resources {
    edit demand = @demands.get_or_insert(resource, Demand {})
    demand.wanted_by.get_or_insert(group, 0) |= bit
    if demand.is_in_use { @groups[group].count_up(bit) }
  }

  @groups[group].waiting |= bit
  @promising.push(group, (a, b) => a < b)
}

// The least rank of a waiting job whose resources are all free.
pub fn Backlog.first_able(edit self) -> Size? {
  loop {
    group: Size = try @promising.peek()
    able = @groups[group].able_to_start()
    if able != 0 { return group * 64 + able.trailing_zeros() }
    @promising.pop((a, b) => a < b)
  }
}

// Removes the job that `first_able` found. Its resources are in use until they're released.
pub fn Backlog.start(edit self, rank: Size, resources: [Resource]) {
  (own_group, bit) = locate(rank)
  @groups[own_group].waiting &= ~bit
  for resource in resources {
    edit demand = @demands[resource]
    demand.is_in_use = true
    demand.wanted_by[own_group] &= ~bit
    if demand.wanted_by[own_group] == 0 { demand.wanted_by.swap_remove(own_group) }
    for group, jobs in demand.wanted_by { @groups[group].count_up(jobs) }
  }
}

pub fn Backlog.release(edit self, resources: [Resource]) {
  for resource in resources {
    edit demand = @demands[resource]
    demand.is_in_use = false
    for group, jobs in demand.wanted_by {
      @groups[group].count_down(jobs)
      if (@groups[group].able_to_start() & jobs) != 0 { @promising.push(group, (a, b) => a < b) }
    }
  }
}
