// The simulation works in exact decimals, so a run gives the same numbers on every machine. Six
// places are enough to show what one minute does to twenty tonnes of fruit.

pub type Celsius = Decimal(6)

// The temperature of the yard's air, or of fruit that is being loaded.
pub type Ambient = Celsius where -20 <= it <= 50

// A gas's share of the air, by volume.
pub type Percent = Decimal(6)

// A temperature or a gas's share, as an alarm records it.
pub type Reading = Decimal(6)

// Requests and replies have two places.
pub type Hundredths = Decimal(2)
