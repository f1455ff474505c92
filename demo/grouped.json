{
  "sensors": [
    {"name": "heading", "stale_after_ms": 2000},
    {"name": "boat_speed", "stale_after_ms": 2000},
    {"name": "heel", "stale_after_ms": 2000},
    {"name": "apparent_angle", "stale_after_ms": 3000},
    {"name": "apparent_speed", "stale_after_ms": 3000}
  ],
  "groups": [
    {
      "name": "wind",
      "sensors": [
        {"name": "heading", "angle": "compass"},
        {"name": "boat_speed"},
        {"name": "heel"},
        {"name": "apparent_angle", "angle": "signed"},
        {"name": "apparent_speed"}
      ]
    }
  ],
  "helpers": [
    {
      "name": "leeway",
      "run": "python3 demo/helpers.py leeway",
      "inputs": ["wind.heel", "wind.boat_speed"],
      "outputs": ["leeway"]
    },
    {
      "name": "true_wind",
      "run": "python3 demo/helpers.py true_wind",
      "inputs": [
        "wind.apparent_angle", "wind.apparent_speed", "wind.boat_speed", "leeway", "wind.heading"
      ],
      "outputs": ["wind_angle", "wind_speed", "wind_direction"]
    },
    {
      "name": "target_speed",
      "run": "python3 demo/helpers.py target_speed",
      "inputs": ["wind_angle", "wind_speed"],
      "outputs": ["target_speed"],
      "timeout_ms": 500
    }
  ]
}
