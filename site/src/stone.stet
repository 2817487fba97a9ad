// The kinds of marble that the yard sells.

// Prices are in euros for a square meter.
pub table Stone | label: Str        | origin: Str          | price: Int {
  calacatta     | "Calacatta Oro"   | "Carrara, Italy"     | 420
  marquina      | "Nero Marquina"   | "Markina, Spain"     | 210
  statuario     | "Statuario"       | "Carrara, Italy"     | 480
  verde         | "Verde Alpi"      | "Aosta, Italy"       | 300
  rosa          | "Rosa Portogallo" | "Estremoz, Portugal" | 190
  viola         | "Calacatta Viola" | "Stazzema, Italy"    | 520
  bardiglio     | "Bardiglio"       | "Carrara, Italy"     | 160
  emperador     | "Emperador"       | "Murcia, Spain"      | 150
  siena         | "Giallo Siena"    | "Siena, Italy"       | 360
}
