import unix { FakeProcess }

with Process, ProcessControl = FakeProcess.new()

// The text of /proc/PID/limits, with these soft limits.
pub fn limits_with(file_size: Str, data_size: Str, address_space: Str = "unlimited") -> Text {
  """
    Limit                     Soft Limit           Hard Limit           Units
    Max cpu time              unlimited            unlimited            seconds
    Max file size             {file_size.pad_end(20)} unlimited            bytes
    Max data size             {data_size.pad_end(20)} unlimited            bytes
    Max core file size        0                    unlimited            bytes
    Max address space         {address_space.pad_end(20)} unlimited            bytes
    """
}

expect tags_in(limits_with("unlimited", "4096")) == []
expect tags_in(limits_with("512", "{no_build + 7}")) == [no_build + 7]
expect tags_in(limits_with("{no_build + 9}", "{no_build + 7}")) == [no_build + 9, no_build + 7]
expect tags_in(limits_with("{Int.max_value()}", "{u64.max_value() - 1}")) == []

// With one of its two tags gone, a nested build's own still comes first.
const nested = blend(no_build + 9, no_build + 7)
expect tags_in(limits_with("512", "{no_build + 7}", "{nested}")) == [no_build + 9, no_build + 7]
expect tags_in(limits_with("{no_build + 9}", "512", "{nested}")) == [no_build + 9, no_build + 7]
expect tags_in(limits_with("512", "512", "{nested}")) == []

// What a limit has after tagging. `users` is one that the user had set.
type Held = own | outer | both | nothing | users

test "each limit gets what an older onebuild would read from it" {
  (own, outer) = (no_build + 9, no_build + 7)
  (is_nested, expected) = each<(Bool, [Held; 3])>(
    (false, [:own, :own, :nothing]),
    (false, [:users, :own, :nothing]),
    (false, [:own, :users, :nothing]),
    (false, [:users, :users, :nothing]),
    (false, [:own, :own, :users]),
    (true, [:own, :outer, :both]),
    (true, [:own, :outer, :users]),
    (true, [:own, :users, :outer]),
    (true, [:users, :own, :outer]),
    (true, [:own, :users, :users]),
    (true, [:users, :own, :users]),
    (true, [:users, :users, :own]),
    (true, [:users, :users, :users]),
  )

  resources = [unix.Resource.file_size, :heap, :memory]
  for at, resource in resources {
    if expected[at] is :users { Process.limits[resource] = (4096, unix.unlimited) }
  }

  set_tags(own, if is_nested { outer } else { own })
  for at, resource in resources {
    expect Process.limits.get(resource)?.0 == match expected[at] {
      :own => own
      :outer => outer
      :both => blend(own, outer)
      :nothing => none
      :users => 4096
    }
  }
}
