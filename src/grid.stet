// Divides each configuration's speeds and angles into cells, so that what's within tolerance of a
// point can be found by looking in a few cells, whatever shape the campaign has.
import ./quantity { Condition, Label, Limit, Value }
import ./rules { is_close, is_within }
import ./setup { Tolerance }

pub data Cell { configuration: Label, speed: Int, alpha: Int, beta: Int }

pub fn cell_of(configuration: Label, condition: Condition, tolerance: Tolerance) -> Cell {
  Cell {
    configuration,
    speed: band(condition.speed.units, tolerance.speed),
    alpha: band(condition.alpha.units, tolerance.alpha),
    beta: band(condition.beta.units, tolerance.beta),
  }
}

// Returns at most eight cells, which between them hold all that's within tolerance of `center`.
pub fn cells_near(configuration: Label, center: Condition, tolerance: Tolerance) -> List<Cell> {
  claim every other: Condition {
    if is_close(other, center, tolerance) { result.has(cell_of(configuration, other, tolerance)) }
  }

  speeds = bands_near(center.speed, tolerance.speed)
  alphas = bands_near(center.alpha, tolerance.alpha)
  betas = bands_near(center.beta, tolerance.beta)
  speeds.flat_map(speed => {
    alphas.flat_map(alpha => betas.map(beta => Cell { configuration, speed, alpha, beta }))
  })
}

// A band is as wide as a tolerance on both sides of a value, so that touches at most two.
fn band(units: Int, limit: Limit) -> Int { units.floor_div(2 * limit.units + 1) }

fn bands_near(center: Value, limit: Limit) -> List<Int> {
  claim every other: Value {
    if is_within(other, center, limit) { result.has(band(other.units, limit)) }
  }

  low = band(center.units - limit.units, limit)
  high = band(center.units + limit.units, limit)
  if low == high { [low] } else { [low, high] }
}
