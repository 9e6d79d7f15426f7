// The steps that broker.tests and hub.tests both take. Each is taken in the model and, through the
// function that's passed, in the code under test, and the two have to give the same answer. `at` is
// a position among the model's members.
import ./broker { Refusal }
import ./model { Model, Name, max_allowance }
import ./topic { Delivery, Policy, ReaderId }

// The last of these is too large to grant.
pub type SmallAllowance = Int where 1 <= it <= max_allowance + 1

pub fn compare_subscribe(
  edit model: Model,
  name: Name,
  allowance: SmallAllowance,
  policy: Policy,
  subscribe: fn() -> ReaderId fails Refusal,
) {
  expected = model.subscribe(name, allowance, policy)
  id = subscribe() catch refusal {
    expect expected == refusal
    return
  }

  expect expected is none and id == model.members.size
}

pub fn compare_resize(
  edit model: Model,
  at: Int,
  allowance: SmallAllowance,
  resize: fn(Str, ReaderId) -> Bool fails Refusal,
) {
  name = model.members[at].name
  if model.members[at].is_connected {
    expect refusal_of_resize(() => resize(name.name, at + 1)) == model.resize(at, allowance)
  } else {
    expect not resize(name.name, at + 1)
  }
}

// The reader has to be there.
pub fn refusal_of_resize(resize: fn() -> Bool fails Refusal) -> Refusal? {
  was_there = resize() catch refusal { return refusal }
  expect was_there
  none
}

pub fn compare_next(edit model: Model, at: Int, next: fn(Str, ReaderId) -> Delivery?) {
  expect next(model.members[at].name.name, at + 1) == model.next(at)
}

pub fn leave_both(edit model: Model, at: Int, leave: fn(Str, ReaderId)) {
  leave(model.members[at].name.name, at + 1)
  model.leave(at)
}
