// How a dish looks as it flows toward what it really holds. These floats are only painted, and
// never find their way back into the rules.
import ../pool { Pool }

const seconds_to_glaze = 1.4

// `ink` and `water` are the dish's own measures. `glaze` rises from 0 to 1 once it's sealed, and
// `spin` is how far its clouds have turned.
pub data Look { ink: F64, water: F64, shade: F64, glaze: F64, spin: F64 }

pub fn Look.new(pool: Pool, spin: F64) -> Look {
  Look {
    ink: pool.ink_each().to_float(),
    water: pool.water_each().to_float(),
    shade: pool.shade().to_float(),
    glaze: if pool.is_sealed() { 1.0 } else { 0.0 },
    spin,
  }
}

pub fn Look.flow_toward(edit self, pool: Pool, seconds: F64) {
  goal = Look(pool, @spin)
  part = 1.0 - (-2.6 * seconds).exp()

  // Liquid that's coming or going stirs the clouds.
  stir = (goal.ink - @ink).abs() + (goal.water - @water).abs()
  @spin += (0.16 + 3.0 * stir.sqrt()) * seconds
  @ink += (goal.ink - @ink) * part
  @water += (goal.water - @water) * part
  @shade += (goal.shade - @shade) * part
  @glaze = min(goal.glaze, @glaze + seconds / seconds_to_glaze)
}
