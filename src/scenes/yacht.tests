// The small yacht that many scenes share: two sensors, a chain of two helpers, and a third beside
// them. Its rows have heading, wind, true_wind, target_speed and drift, in that order.
import ./plans { helper, plan_of, sensor }
import ./stage { script }

pub fn plan(wind_limit_ms: Int = 60_000, tide_timeout_ms: Int? = none) -> Text {
  plan_of(
    [sensor("heading"), sensor("wind", stale_after_ms: wind_limit_ms)],
    [
      helper("target", "true_wind", "target_speed"),
      helper("solve", "heading wind", "true_wind"),
      helper("tide", "heading", "drift", timeout_ms: tide_timeout_ms),
    ],
  )
}

// Each helper takes 100 ms, and can answer only for heading=90 wind=10.
pub fn script_helpers() {
  script("solve", 100ms, [("1 90 10", "1 100")])
  script("target", 100ms, [("1 100", "1 7.5")])
  script("tide", 100ms, [("1 90", "1 0.2")])
}
