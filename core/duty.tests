fn Duty.enter(edit self, cpu: Size, urgency: Urgency) -> Size {
  @request(Context { cpu, urgency }, 10) else panic("the test expected a ticket")
}

fn Duty.print(edit self, wanted: Size) -> Ending? {
  @begin_chunk(wanted)
  @end_chunk(true)
}

test "a spent turn passes to the waiter, and then to the background task" {
  var duty = Duty {}
  first = duty.enter(0, :task)
  second = duty.enter(1, :task)
  expect duty.request(Context { cpu: 2, urgency: :task }, 10) is none

  expect duty.print(8) is none and duty.is_owner(first)
  duty.begin_chunk(8)
  expect duty.in_flight == 2
  expect duty.end_chunk(true) == :passed_to_waiter and duty.is_owner(second)
  expect duty.print(99) == :left_to_background and duty.owner is none
}

test "the waiter is let go when there's nothing left to print" {
  var duty = Duty {}
  _ = duty.enter(0, :task)
  _ = duty.enter(1, :task)
  duty.begin_chunk(1)
  expect duty.end_chunk(false) == :caught_up and duty.owner is none and duty.waiter is none
}

test "only a more urgent context takes the console, and only at a safe point" {
  (held, asking) = (each(0..5), each(0..5))
  (cpu, is_mid_chunk) = (Size(each(0, 1)), each(false, true))
  var duty = Duty {}
  owner = duty.enter(0, Urgency.all[held])
  if is_mid_chunk { duty.begin_chunk(1) }

  ticket = duty.request(Context { cpu, urgency: Urgency.all[asking] }, 10)
  takes_over = asking > held and not is_mid_chunk
  expect duty.is_owner(owner) == (not takes_over)
  expect (ticket is not none) == (takes_over or (asking >= held and cpu == 1))

  if is_mid_chunk {
    expect duty.end_chunk(true) == if asking > held and cpu == 1 { some(:taken_over) } else { none }
  }
}

test "a waiter gives way to a more urgent context" {
  var duty = Duty {}
  _ = duty.enter(0, :task)
  waiter = duty.enter(1, :task)
  if each(false, true) { duty.begin_chunk(1) }
  _ = duty.enter(2, :emergency)
  expect not duty.is_waiter(waiter) and not duty.is_owner(waiter)
}

test "a waiter keeps its place from everybody else" {
  (waiting, asking) = (each(0..5), each(0..5))
  var duty = Duty {}
  _ = duty.enter(0, :background)
  duty.begin_chunk(1)
  waiter = duty.enter(1, Urgency.all[waiting])
  ticket = duty.request(Context { cpu: 2, urgency: Urgency.all[asking] }, 10)
  expect duty.is_waiter(waiter) == (asking <= waiting) and (ticket is none) == (asking <= waiting)
}

test "leaving passes the console on, and does nothing a second time" {
  var duty = Duty {}
  first = duty.enter(0, :task)
  duty.leave(duty.enter(1, :task))
  expect duty.is_owner(first) and duty.waiter is none

  last = duty.enter(2, :task)
  for _ in 0..2 { duty.leave(first) }
  expect duty.is_owner(last)
}
