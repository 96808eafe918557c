// Decides who prints on one console.
//
// The owner sends its bytes in chunks. While a chunk is in flight, the device is in a state that
// only the owner knows, and every other moment is a safe point. One more context may wait: for the
// end of the turn if it's as urgent as the owner, and for the end of the chunk if it's more urgent.
import ./context { Allowance, Context, Urgency }
import ./ticket { take_ticket }

// Each turn has a ticket of its own, so one that has ended can't be mistaken for a later one.
pub data Holder { ticket: Size, context: Context, bytes_left: Size, is_recalled: Bool = false }

pub type Ending = caught_up | passed_to_waiter | left_to_background | taken_over

pub type Duty {
  pub readonly owner: Holder? = none,
  pub readonly waiter: Holder? = none,
  pub readonly in_flight: Size = 0,  // The size of the chunk, or 0 at a safe point.
  pub readonly next_ticket: Size = 0,
}
  claim if @owner is some(owner) {
    owner.ticket < @next_ticket and (owner.bytes_left > 0 or @in_flight > 0)
  } else {
    @in_flight == 0
  }

  // Nobody waits for nothing, for a context on their own CPU, or for a more urgent one.
  claim if @waiter is some(waiter) {
    waiter.ticket < @next_ticket
      and waiter.bytes_left > 0
      and @owner is some(owner)
      and waiter.ticket != owner.ticket
      and waiter.context.cpu != owner.context.cpu
      and urgency_level(waiter) >= urgency_level(owner)
  }

  // A more urgent context only waits until the next safe point.
  claim if @waiter is some(waiter) and @owner is some(owner) {
    if urgency_level(waiter) > urgency_level(owner) { @in_flight > 0 }
  }

  // Only an owner is ever recalled, and it lasts just as long as its chunk.
  claim if @owner is some(owner) and owner.is_recalled { @in_flight > 0 }
  claim if @waiter is some(waiter) { not waiter.is_recalled }

// This is higher for a more urgent holder.
pub spec fn urgency_level(holder: Holder) -> Int { Int(holder.context.urgency) }

// The owner or the waiter that has this ticket.
pub spec fn Duty.holder(self, ticket: Int) -> Holder? {
  if @owner is some(owner) and owner.ticket == ticket { return owner }
  if @waiter is some(waiter) and waiter.ticket == ticket { waiter } else { none }
}

// What a turn may still print. It's 0 for one that's over.
pub spec fn Duty.bytes_left(self, ticket: Int) -> Int {
  if @owner is some(owner) and owner.ticket == ticket { return owner.bytes_left }
  if @waiter is some(waiter) and waiter.ticket == ticket { waiter.bytes_left } else { 0 }
}

// No turn gets more to print, and none that's over comes back.
pub spec fn Duty.gave_nothing_back(self, before: Duty) -> Bool {
  @next_ticket >= before.next_ticket
    and every ticket in 0..before.next_ticket { @bytes_left(ticket) <= before.bytes_left(ticket) }
}

// The turn is over, or has only its chunk in flight to finish.
pub spec fn Duty.is_dismissed(self, ticket: Int) -> Bool {
  if @owner is some(owner) and owner.ticket == ticket { return owner.is_recalled }
  if @waiter is some(waiter) { waiter.ticket != ticket } else { true }
}

// Nobody is waiting, and any owner has only its chunk in flight to finish.
pub spec fn Duty.has_dismissed_all(self) -> Bool {
  @waiter is none and if @owner is some(owner) { owner.is_recalled }
}

// The same, apart from a panic's turns.
pub spec fn Duty.is_left_to_panic(self) -> Bool {
  (if @waiter is some(waiter) { waiter.context.urgency == :panic })
    and if @owner is some(owner) { owner.is_recalled or owner.context.urgency == :panic }
}

pub spec fn Duty.kept_dismissals(self, before: Duty) -> Bool {
  every ticket in 0..before.next_ticket { not before.is_dismissed(ticket) or @is_dismissed(ticket) }
}

// The console didn't go straight from its owner to a less urgent context.
pub spec fn Duty.kept_urgency(self, before: Duty) -> Bool {
  if before.owner is some(first) and @owner is some(second) {
    urgency_level(second) >= urgency_level(first)
  } else {
    true
  }
}

// The waiter, if there was one, now owns the console with all of its allowance. If not, it's free.
pub spec fn Duty.passed_on(self, before: Duty) -> Bool {
  @owner == before.waiter and @waiter is none
}

// The console is free, or its owner is less urgent than the context and is at a safe point.
pub spec fn Duty.is_open_to(self, context: Context) -> Bool {
  if @owner is some(owner) {
    Int(context.urgency) > urgency_level(owner) and @in_flight == 0
  } else {
    true
  }
}

// Its waiter is at least this urgent.
pub spec fn Duty.is_awaited_at(self, urgency: Urgency) -> Bool {
  @waiter is some(waiter) and urgency_level(waiter) >= Int(urgency)
}

// Somebody is waiting for an owner on this CPU.
pub spec fn Duty.has_waiter_for(self, cpu: Size) -> Bool {
  @waiter is not none and @owner is some(owner) and owner.context.cpu == cpu
}

pub spec fn Duty.without_waiter(self) -> Duty { Duty { ..self, waiter: none } }

// It has only lost its waiter, which was less urgent than the context and was waiting for its CPU.
pub spec fn Duty.gave_way_to(self, context: Context, before: Duty) -> Bool {
  before.has_waiter_for(context.cpu)
    and not before.is_awaited_at(context.urgency)
    and self == before.without_waiter()
}

// Whoever owned the console still does.
pub spec fn Duty.kept_owner(self, before: Duty) -> Bool {
  if before.owner is some(owner) { @is_owner(owner.ticket) } else { true }
}

// How the owner's turn ends at its next safe point, or none if it goes on.
pub spec fn Duty.ending(self, has_backlog: Bool) -> Ending? {
  owner = @owner else return none
  if not has_backlog { return :caught_up }
  if owner.is_recalled { return :taken_over }
  if @waiter is some(waiter) and urgency_level(waiter) > urgency_level(owner) { return :taken_over }
  if owner.bytes_left > 0 { return none }
  if @waiter is none { :left_to_background } else { :passed_to_waiter }
}

pub fn Duty.new() -> Duty { Duty {} }

pub fn Duty.is_owner(self, ticket: Size) -> Bool {
  @owner is some(owner) and owner.ticket == ticket
}

pub fn Duty.is_waiter(self, ticket: Size) -> Bool {
  @waiter is some(waiter) and waiter.ticket == ticket
}

pub fn Duty.is_sending(self, ticket: Size) -> Bool { @is_owner(ticket) and @in_flight > 0 }

// Returns the waiter's context, if the owner that it's waiting for is on this CPU.
pub fn Duty.waiter_for(self, cpu: Size) -> Context? {
  if @owner is some(owner) and owner.context.cpu == cpu { @waiter?.context } else { none }
}

pub type Verdict = own | wait | leave

// Says what would come of a request, without making it.
pub fn Duty.verdict(self, context: Context) -> Verdict {
  owner = @owner else return :own
  if context.urgency.outranks(owner.context.urgency) and @in_flight == 0 { return :own }
  if owner.context.urgency.outranks(context.urgency) { return :leave }
  if owner.context.cpu == context.cpu { return :leave }
  waiter = @waiter else return :wait
  if context.urgency.outranks(waiter.context.urgency) { :wait } else { :leave }
}

// Makes the context the owner or the waiter, and returns its ticket. Returns none if it should
// leave the printing to those who are already there.
pub fn Duty.request(edit self, context: Context, allowance: Allowance) -> Size? {
  holder = Holder { ticket: @next_ticket, context, bytes_left: allowance }
  match @verdict(context) {
    :own => {
      @owner = holder
      @waiter = none  // It would otherwise have to wait through a second turn.
    }
    :wait => @waiter = holder
    :leave => return none
  }

  take_ticket(edit @next_ticket)
}

// Charges the owner for as many of the wanted bytes as its allowance covers.
pub fn Duty.begin_chunk(edit self, wanted: Size) {
  require @owner is not none, @in_flight == 0, wanted >= 1

  edit owner = @owner else panic("the caller checked for an owner")
  @in_flight = min(wanted, owner.bytes_left)
  owner.bytes_left -= @in_flight
}

// Reaches a safe point. Returns how the owner's turn ended, or none if it goes on.
pub fn Duty.end_chunk(edit self, has_backlog: Bool) -> Ending? {
  require @owner is not none
  claim result == (old self).ending(has_backlog)

  owner = @owner else panic("the caller checked for an owner")
  @in_flight = 0
  if not has_backlog {
    @owner = none
    @waiter = none
    return :caught_up
  }

  // A pause or a panic has recalled the owner, or a more urgent context is waiting.
  is_taken_over = owner.is_recalled
    or (@waiter is some(waiter) and waiter.context.urgency.outranks(owner.context.urgency))
  if owner.bytes_left > 0 and not is_taken_over { return none }
  @owner = @waiter.take()
  if is_taken_over { return :taken_over }
  if @owner is none { :left_to_background } else { :passed_to_waiter }
}

// Stops waiting, or ends a turn early. At a safe point, that's the same as giving up.
pub fn Duty.leave(edit self, ticket: Size) {
  require not @is_sending(ticket)

  @give_up(ticket)
}

// Ends the turn, and drops its chunk if it has one in flight.
pub fn Duty.give_up(edit self, ticket: Size) {
  if @is_owner(ticket) {
    @in_flight = 0
    @owner = @waiter.take()
  } else if @is_waiter(ticket) {
    @waiter = none
  }
}

// Sends the waiter away, if the owner that it's waiting for is on this CPU.
pub fn Duty.dismiss_waiter_for(edit self, cpu: Size) {
  if @waiter_for(cpu) is not none { @waiter = none }
}

// Ends every turn at its next safe point, for a panic or a pause.
pub fn Duty.recall(edit self) {
  @waiter = none
  if @in_flight == 0 { @owner = none }
  if edit @owner is some(owner) { owner.is_recalled = true }
}

// Gives a panic the console even if a chunk is in flight, and returns its ticket.
pub fn Duty.seize(edit self, context: Context, allowance: Allowance) -> Size {
  require context.urgency == :panic

  ticket = take_ticket(edit @next_ticket)
  @owner = Holder { ticket, context, bytes_left: allowance }
  @waiter = none
  @in_flight = 0
  ticket
}
