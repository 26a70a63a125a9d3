// What happened to the water in one month. Each record's fields are in the order that they happen.
// `evaporated` is negative in a month that gains more from rain on the lake than it loses.

pub data Statement {
  opening: Int,
  evaporated: Int,
  inflow: Int,
  environmental_request: Int,
  to_environment: Int,
  released: Int,  // This is to the parties alone.
  spilled: Int,
  closing: Int,
  reserve: ReserveAccount,
  parties: List<Account>,  // These are in the agreement's order.
}

pub data ReserveAccount {
  opening: Int,
  evaporated: Int,
  inflow: Int,
  to_environment: Int,
  closing: Int,
}

pub data Account {
  opening: Int,
  evaporated: Int,
  inflow: Int,
  to_environment: Int,
  requested: Int,   // This is the whole request, before any cut.
  stage: Size = 0,  // The stage of its drought plan, or 0 if none applies.
  cut: Int = 0,
  released: Int,           // This is from its own water and from overflow together.
  overflow_given: Int,     // This includes borrowed water that was passed on instead of spilling.
  overflow_received: Int,  // This includes the overflow that it released.
  spilled: Int,
  closing: Int,
  borrowed: Int,  // The part of `closing` that's in other parties' space.
}

pub fn Statement.environmental_shortage(self) -> Int { @environmental_request - @to_environment }

// The water that the party had to draw on, which is its own and the overflow that it received.
pub fn Account.available(self) -> Int {
  @opening - @evaporated + @inflow - @to_environment + @overflow_received
}

// A cut isn't a shortage.
pub fn Account.shortage(self) -> Int { @requested - @cut - @released }

// The part of the shortage that the party had the water for, but an outlet couldn't pass.
pub fn Account.outlet_shortage(self) -> Int { min(@requested - @cut, @available()) - @released }
