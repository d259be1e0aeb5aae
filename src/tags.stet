// A build's tag, and how its processes carry that in their resource limits.
//
// A tag is a number that's too large for a soft limit ever to be reached. Every process inherits
// its limits, whatever it does to its session, variables and streams, and /proc shows them. A
// variable could be cleared, or copied to a stranger, and a session's ID gets reused.
//
// A build has its own tag. A nested one, which another build asked for, has that outer build's too.
// Three limits carry them, with one more than is needed, so that the build can set any one and lose
// no tag. A limit that the user has set already is left as it is, and the first two decide the
// rest:
//
// | Build      | The user has set | File size | Data size | Address space |
// |------------|------------------|-----------|-----------|---------------|
// | not nested | neither          | own       | own       | unlimited     |
// | not nested | file size        | -         | own       | unlimited     |
// | not nested | data size        | own       | -         | unlimited     |
// | not nested | both             | -         | -         | unlimited     |
// | nested     | neither          | own       | outer     | their blend   |
// | nested     | file size        | -         | own       | outer         |
// | nested     | data size        | own       | -         | outer         |
// | nested     | both             | -         | -         | own           |
//
// So a blend says which of the other two limits has which tag. Without one, the tags that are there
// come in order, from the innermost build's.
import error
import unix
import ./record { BuildProcess }

pub type Tag = Int where no_build <= it < no_build + tag_count
const tag_count = 1 << 60

// Two tags in one limit. With either of them, it gives the other. No blend is a tag.
type Blend = Int where no_build + tag_count <= it < unix.unlimited

// The tag of a process that has left the build that it descends from.
pub const no_build = 1 << 61

// Linux has no process ID this large. That leaves room in a tag for 87 years of start times.
const pid_limit = 1 << 22
const start_time_limit = 1 << 38

// The limits that carry tags, and their rows in /proc.
table Carrier   | resource: unix.Resource | row: Str {
  file_size     | :file_size              | "Max file size"
  data_size     | :heap                   | "Max data size"
  address_space | :memory                 | "Max address space"
}

// A tag or a blend for each limit. None leaves that limit as it is.
data Layout {
  file_size: Carried? = none,
  data_size: Carried? = none,
  address_space: Carried? = none,
}

type Carried = Int where it >= no_build

pub fn tag_of(process: BuildProcess) -> Tag {
  no_build + process.start_time.floor_mod(start_time_limit) * pid_limit + process.pid % pid_limit
}

// No two builds of one boot have the same tag, however far apart they are.
pub proof fn tags_differ(a: BuildProcess, b: BuildProcess) {
  require a.pid < pid_limit, 0 <= a.start_time < start_time_limit
  require b.pid < pid_limit, 0 <= b.start_time < start_time_limit
  claim tag_of(a) != no_build
  claim if tag_of(a) == tag_of(b) { a == b }
}

fn blend(a: Tag, b: Tag) -> Blend {
  claim other_in(result, a) == b and other_in(result, b) == a

  sum = (a - no_build) + (b - no_build)
  no_build + tag_count + if sum < tag_count { sum } else { sum - tag_count }
}

fn other_in(both: Blend, known: Tag) -> Tag {
  difference = both - tag_count - known
  no_build + if difference < 0 { difference + tag_count } else { difference }
}

// Tags this process. If it isn't nested, `outer` is `own`.
pub fn set_tags(own: Tag, outer: Tag) {
  // No limit that could be reached is ever set or lifted.
  claim before ProcessControl.set_resource_limit(resource, soft, hard) {
    soft >= no_build
      and last Process.resource_limit(resource) returned :ok(old_soft, old_hard)
      and old_soft >= no_build
      and hard == old_hard
  }

  layout = if own == outer { single_layout(own) } else { nested_layout(own, outer) }
  set_if_free(:file_size, layout.file_size)
  set_if_free(:data_size, layout.data_size)
  set_if_free(:address_space, layout.address_space)
}

fn single_layout(own: Tag) -> Layout {
  // Some programs complain of any limit on address space, so that's set only to replace what was
  // inherited from a nested build.
  is_unlimited = limits_of(:address_space).0 == unix.unlimited
  Layout { file_size: own, data_size: own, address_space: if is_unlimited { none } else { own } }
}

fn nested_layout(own: Tag, outer: Tag) -> Layout {
  match (is_free(:file_size), is_free(:data_size)) {
    (true, true) => Layout { file_size: own, data_size: outer, address_space: blend(own, outer) }
    (false, true) => Layout { data_size: own, address_space: outer }
    (true, false) => Layout { file_size: own, address_space: outer }
    (false, false) => Layout { address_space: own }
  }
}

fn set_if_free(carrier: Carrier, carried: Carried?) {
  soft = carried else return
  if not is_free(carrier) { return }
  if ProcessControl.set_resource_limit(carrier.resource, soft, unix.unlimited) is :failed(reason) {
    fail error.other("can't tag this process: {reason}")
  }
}

// Whether the user has left this limit alone. It may still carry an inherited tag.
fn is_free(carrier: Carrier) -> Bool {
  (soft, hard) = limits_of(carrier)
  soft >= no_build and hard == unix.unlimited
}

fn limits_of(carrier: Carrier) -> (Int, Int) {
  :ok(soft, hard) = Process.resource_limit(carrier.resource)
    else fail error.other("can't read this process's limits")

  (soft, hard)
}

// Reads the text of /proc/PID/limits. The innermost build's tag comes first.
pub fn tags_in(limits: Str) -> List<Tag> {
  if soft_limit_in(limits, :address_space) is some(third) and Blend.of(third) is some(both) {
    // Either of the other two may have been changed since.
    var tags = List<Tag>()
    if tag_in(limits, :file_size) is some(own) { tags.extend([own, other_in(both, own)]) }
    if tag_in(limits, :data_size) is some(outer) { tags.extend([other_in(both, outer), outer]) }
    return tags
  }

  Carrier.all.filter_map(carrier => tag_in(limits, carrier))
}

fn tag_in(limits: Str, carrier: Carrier) -> Tag? { Tag.of(try soft_limit_in(limits, carrier)) }

// Returns none if it's unlimited, or has a hard limit.
fn soft_limit_in(limits: Str, carrier: Carrier) -> Int? {
  row = try limits.lines().filter_map(line => line.strip_prefix(carrier.row)).first()
  [soft, "unlimited", _] = row.words().list() else return none
  soft.to_int()
}
