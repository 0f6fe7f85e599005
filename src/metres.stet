// Distances as people read and type them. The rest of the program counts centimetres.

type Metres = Decimal(2)

// Such as 12.5, with no unit.
pub fn text(centimetres: Int) -> Text { Metres.units(centimetres).text().without_trailing_zeros() }

// Returns centimetres.
pub fn read(typed: Str) -> Int? { Metres.read(typed)?.units }

expect [0, 5, -5, 1250, 10_000].map(text) == ["0", "0.05", "-0.05", "12.5", "100"]
expect read("-12.5") == -1250 and read("7") == 700
expect read(each("", "ten", "1.234", "99999999999999999999")) is none
