test "each handle keeps its target while others come and go, and no two are equal" (
  choices: List<u8>,
) {
  var handles = Handles.new(), targets = Map<Handle, Address>(), made = Set<Handle>()
  for step, choice in choices {
    if choice % 2 == 0 or targets.is_empty() {
      handle = handles.add(:weak, u64(step))
      expect not made.has(handle)
      made.add(handle)
      targets[handle] = u64(step)
    } else {
      handle = targets.key_at(Int(choice / 4) % targets.size)
      if choice % 4 == 1 {
        handles.set_target(handle, u64(step))
        targets[handle] = u64(step)
      } else {
        handles.release(handle)
        targets.swap_remove(handle)
      }
    }

    expect handles.count() == targets.size
    for handle, target in targets { expect handles.target(handle) == target }
  }
}

test "the memory of released handles is used again" {
  var handles = Handles.new()
  for _ in 0..100 {
    for handle in List.filled_by(10, _ => handles.add(:strong, null)) { handles.release(handle) }
  }

  expect handles.entries.size == 0
    and handles.indexes.size == 10
    and handles.spare_tickets.size == 10
}
