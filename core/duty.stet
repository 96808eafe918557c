// Decides who prints on one console.
//
// The owner sends its bytes in chunks. While a chunk is in flight, the device is in a state that
// only the owner knows, and every other moment is a safe point. One more context may wait: for the
// end of the turn if it's as urgent as the owner, and for the end of the chunk if it's more urgent.
import ./context { Allowance, Context }

// Each turn has a ticket of its own, so one that has ended can't be mistaken for a later one.
pub data Holder { ticket: Size, context: Context, bytes_left: Size, is_recalled: Bool = false }

pub type Ending = caught_up | passed_to_waiter | left_to_background | taken_over

pub type Duty {
  pub readonly owner: Holder? = none,
  pub readonly waiter: Holder? = none,
  pub readonly in_flight: Size = 0,  // The size of the chunk, or 0 at a safe point.
  pub readonly next_ticket: Size = 0,
}

pub fn Duty.new() -> Duty { Duty {} }

pub fn Duty.is_owner(self, ticket: Size) -> Bool {
  @owner is some(owner) and owner.ticket == ticket
}

pub fn Duty.is_waiter(self, ticket: Size) -> Bool {
  @waiter is some(waiter) and waiter.ticket == ticket
}

pub fn Duty.is_sending(self, ticket: Size) -> Bool { @is_owner(ticket) and @in_flight > 0 }

type Verdict = own | wait | leave

fn Duty.verdict(self, context: Context) -> Verdict {
  owner = @owner else return :own
  if context.urgency.outranks(owner.context.urgency) and @in_flight == 0 { return :own }
  if owner.context.urgency.outranks(context.urgency) { return :leave }
  if owner.context.cpu == context.cpu { return :leave }
  waiter = @waiter else return :wait
  if context.urgency.outranks(waiter.context.urgency) { :wait } else { :leave }
}

// Makes the context the owner or the waiter, and returns its ticket. Returns none if it should
// leave the printing to those who are already there.
pub fn Duty.request(edit self, context: Context, allowance: Allowance) -> Size? {
  holder = Holder { ticket: @next_ticket, context, bytes_left: allowance }
  match @verdict(context) {
    :own => {
      @owner = holder
      @waiter = none  // It would otherwise have to wait through a second turn.
    }
    :wait => @waiter = holder
    :leave => return none
  }

  @next_ticket += 1
  holder.ticket
}

// Charges the owner for as many of the wanted bytes as its allowance covers.
pub fn Duty.begin_chunk(edit self, wanted: Size) {
  require @owner is not none, @in_flight == 0, wanted >= 1

  edit owner = @owner else panic("the caller checked for an owner")
  @in_flight = min(wanted, owner.bytes_left)
  owner.bytes_left -= @in_flight
}

// Reaches a safe point. Returns how the owner's turn ended, or none if it goes on.
pub fn Duty.end_chunk(edit self, has_backlog: Bool) -> Ending? {
  require @owner is not none

  owner = @owner else panic("the caller checked for an owner")
  @in_flight = 0
  if not has_backlog {
    @owner = none
    @waiter = none
    return :caught_up
  }

  is_outranked = owner.is_recalled
    or (@waiter is some(waiter) and waiter.context.urgency.outranks(owner.context.urgency))
  if owner.bytes_left > 0 and not is_outranked { return none }
  @owner = @waiter.take()
  if is_outranked { return :taken_over }
  if @owner is none { :left_to_background } else { :passed_to_waiter }
}

// Stops waiting, or ends a turn early.
pub fn Duty.leave(edit self, ticket: Size) {
  require not @is_sending(ticket)

  if @is_owner(ticket) { @owner = @waiter.take() } else if @is_waiter(ticket) { @waiter = none }
}

// Ends every turn at its next safe point, for a panic.
pub fn Duty.recall(edit self) {
  @waiter = none
  if @in_flight == 0 { @owner = none }
  if edit @owner is some(owner) { owner.is_recalled = true }
}

// Gives a panic the console even if a chunk is in flight, and returns its ticket.
pub fn Duty.seize(edit self, context: Context, allowance: Allowance) -> Size {
  require context.urgency == :panic

  ticket = @next_ticket
  @next_ticket += 1
  @owner = Holder { ticket, context, bytes_left: allowance }
  @waiter = none
  @in_flight = 0
  ticket
}
