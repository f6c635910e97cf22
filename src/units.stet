// The units of volume, and the conversions between them.
//
// The model works in cubic metres, and a licence is kept in whole litres. The user writes and reads
// megalitres, and litres a second.

pub type CubicMetres = F64
pub type Litres = F64
pub type Megalitres = F64

// One litre a second, in cubic metres a day.
pub const litre_per_second = 86.4

const litres_per_cubic_metre = 1000.0
const cubic_metres_per_megalitre = 1000.0
const litres_per_megalitre = 1e6

// To the nearest litre.
pub fn cubic_metres_to_litres(volume: CubicMetres) -> Litres {
  (volume * litres_per_cubic_metre).round()
}

// To the nearest litre.
pub fn megalitres_to_litres(volume: Megalitres) -> Litres {
  (volume * litres_per_megalitre).round()
}

pub fn cubic_metres_to_megalitres(volume: CubicMetres) -> Megalitres {
  volume / cubic_metres_per_megalitre
}

pub fn litres_to_megalitres(volume: Litres) -> Megalitres { volume / litres_per_megalitre }
