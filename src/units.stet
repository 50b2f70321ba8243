// The quantities in a plan. They're exact, so that rounding can't decide whether a customer passes.
// Their ranges are far beyond any real network, and only keep the arithmetic from overflowing.

pub type Decibels = Decimal(3)
pub type DecibelsPerKm = Decimal(3)
pub type Meters = Decimal(3)
type Kilometers = Decimal(6)

pub type Loss = Decibels where 0 <= it <= 1000
pub type Attenuation = DecibelsPerKm where 0 <= it <= 1000
pub type Length = Meters where 0 <= it <= 10_000_000
pub type Count = Int where 1 <= it <= 100_000

// What each reader accepts, for messages.
pub const loss_form = "a loss such as 0.1dB, from 0 to 1000dB with up to 3 decimals"

pub const attenuation_form =
  "an attenuation such as 0.35dB/km, from 0 to 1000dB/km with up to 3 decimals"

pub const length_form = "a length such as 80m or 2.4km, from 0 to 10000km in whole millimeters"
pub const count_form = "a whole number from 1 to 100000"

pub fn read_loss(word: Str) -> Loss? { Loss.of(try Decibels.read(try word.strip_suffix("dB"))) }

pub fn read_attenuation(word: Str) -> Attenuation? {
  Attenuation.of(try DecibelsPerKm.read(try word.strip_suffix("dB/km")))
}

pub fn read_length(word: Str) -> Length? {
  if word.strip_suffix("km") is some(number) {
    // Both types count millimeters.
    return Length.of(Meters.units((try Kilometers.read(number)).units))
  }

  Length.of(try Meters.read(try word.strip_suffix("m")))
}

// 80.000m is 80 m with a decimal point, and 80 km where a dot goes between thousands.
pub fn has_two_readings(length: Str) -> Bool {
  meters = length.trim_prefix("+").strip_suffix("m") else return false
  (before, some(after)) = meters.cut('.') else return false
  1 <= before.size <= 3
    and before[0] != '0'
    and after.size == 3
    and (before + after).bytes.all(byte => byte.is_digit())
}

pub fn read_count(word: Str) -> Count? { Count.of(try word.parse_digits(10)) }

pub fn length_text(length: Meters) -> Text { "{length.text().without_trailing_zeros()} m" }
