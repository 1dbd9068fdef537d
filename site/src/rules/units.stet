// Lengths are kept in whole centimetres, and those along the bolt are shown in metres.
pub type Metres = Decimal(2)

pub fn metres(centimetres: Int) -> Text { "{Metres.units(centimetres)} m" }

expect [0, 7, 1250].map(metres) == ["0.00 m", "0.07 m", "12.50 m"]
