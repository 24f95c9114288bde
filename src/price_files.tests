// The price files that several files of tests use.

pub const usual_prices = `
  pump price = 990 F/L
  ice price = 1 500 F per crate
  full tank = 60 L × pump price
  agreed shares = 60% for crew, 25% for boat and 15% for engine
  `

pub const with_crew_pay = usual_prices + "\ncrew pay = 5 000 F"
pub const with_limit = usual_prices + "\nrepayment limit = 50%"
pub const with_coin = usual_prices + "\nsmallest coin = 25 F"

// It has story, an old answer, a name that it doesn't define, a clash of units and a repeated name.
pub const faulty_prices = `
  Prices agreed on 3 January
  pump price = 990 F/L
  ice price = 100 F/kg => {old}
  fuel cost = fuel * pump price
  bait price = 3 kg + 1 F
  oil price = 1 F
  oil price = 2 F
  `

pub const agreed = "agreed shares = 60% for the crew, 25% for the boat, and 15% for the engine"

// It has pay names of its own, and a name that only looks like one.
pub const standing_pay = agreed + "\ncrew pay = 500 F\ncook pay = 50 F\nrepay = 7 F"
