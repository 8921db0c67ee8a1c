test "each handle keeps its target while others come and go, and no two are equal" (
  choices: List<u8>,
) {
  var handles = Handles.new(), targets = Map<Handle, Address>(), made = Set<Handle>()
  for step, choice in choices {
    if choice % 2 == 0 or targets.is_empty() {
      handle = handles.add(:weak, u64(step))
      expect not made.has(handle)
      made.add(handle)
      targets[handle] = u64(step)
    } else {
      handle = targets.key_at(Int(choice / 4) % targets.size)
      if choice % 4 == 1 {
        handles.set_target(handle, u64(step))
        targets[handle] = u64(step)
      } else {
        handles.release(handle)
        targets.swap_remove(handle)
      }
    }

    expect handles.count() == targets.size
    for handle, target in targets { expect handles.target(handle) == target }
  }
}
