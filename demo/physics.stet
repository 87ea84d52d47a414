// A small hydro plant's machines, which know nothing of the runtime. Powers are in kW, and each
// step is a millisecond.
//
// The turbine's water can't be turned down quickly, so whatever the village doesn't use speeds it
// up. The governor holds 50 Hz by diverting that spare power into water heaters.

pub const step = 1ms
pub const nominal_hz = 50.0
pub const cautious_hz = 49.5
pub const heater_bank_kw = 100.0

const seconds_per_step = 0.001
const hz_per_kilojoule = 0.25
const kw_per_hz = 80.0
const kw_per_hz_second = 400.0
const cutout_celsius = 90.0
const celsius_per_kilojoule = 0.01

pub data Turbine { hz: F64 = nominal_hz }

pub fn Turbine.turn(edit self, surplus_kw: F64) -> F64 {
  @hz += surplus_kw * seconds_per_step * hz_per_kilojoule
  @hz
}

// A proportional and integral controller. While it's blind, it can't trust the meters. It then runs
// the turbine a little slow, since overspeed is the greater danger.
pub data Governor { integral_kw: F64 = 0.0, is_blind: Bool = false }

// Returns the power that the heaters should take.
pub fn Governor.regulate(edit self, hz: F64) -> F64 {
  error = hz - if @is_blind { cautious_hz } else { nominal_hz }
  @integral_kw = within_bank(@integral_kw + error * kw_per_hz_second * seconds_per_step)
  within_bank(@integral_kw + error * kw_per_hz)
}

// When the frequency is too stale to steer by, this diverts what the meters say is spare. If it's
// blind too, it holds steady.
pub fn Governor.balance(edit self, spare_kw: F64) -> F64 {
  if not @is_blind { @integral_kw = within_bank(spare_kw) }
  @integral_kw
}

fn within_bank(kw: F64) -> F64 { kw.clamp(0.0, heater_bank_kw) }

// A heater takes the part of the demand that's between `from_kw` and `from_kw + rating_kw`, in
// whole percents. Its tank has layers, from the element upward, and more of them take longer to
// simulate.
pub data Heater { from_kw: F64, rating_kw: F64, percent: F64 = 0.0, celsius: List<F64> }

pub fn heater_bank(count: Size, layers: Size) -> List<Heater> {
  require count > 0, layers > 0

  rating_kw = heater_bank_kw / F64(count)
  List.filled_by(count, k => {
    Heater { from_kw: F64(k) * rating_kw, rating_kw, celsius: List.filled(layers, 15.0) }
  })
}

// Returns the power that it took. A tank that's too hot takes none, which leaves it to the next.
pub fn Heater.heat(edit self, demand_kw: F64) -> F64 {
  share = ((demand_kw - @from_kw) / @rating_kw).clamp(0.0, 1.0)
  @percent = if @celsius[0] < cutout_celsius { (share * 100.0).round() } else { 0.0 }
  kw = @percent * 0.01 * @rating_kw

  @celsius[0] += kw * seconds_per_step * celsius_per_kilojoule
  for layer in 1..@celsius.size {
    rising = (@celsius[layer - 1] - @celsius[layer]) * 0.01
    @celsius[layer - 1] -= rising
    @celsius[layer] += rising
  }

  kw
}
