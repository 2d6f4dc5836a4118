// How a dish looks. These floats are only painted, and never find their way back into the rules.
import ../pool { Pool }

// `ink` and `water` are the dish's own measures. `glaze` is 1 for a sealed dish, and otherwise 0.
pub data Look { ink: F64, water: F64, shade: F64, glaze: F64 }

pub fn Look.new(pool: Pool) -> Look {
  Look {
    ink: pool.ink_each().to_float(),
    water: pool.water_each().to_float(),
    shade: pool.shade().to_float(),
    glaze: if pool.is_sealed() { 1.0 } else { 0.0 },
  }
}
