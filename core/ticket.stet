// Numbers that tell each reservation, and each turn on a console, from all the earlier ones.

// Running out is the only way for a valid call to stop the program. At ten million tickets a
// second, that takes more than 200 years.
pub fn take_ticket(edit next: Size) -> Size {
  ticket = next
  next = Size.of(next + 1) else panic("the log has given out 2^56 tickets")
  ticket
}
