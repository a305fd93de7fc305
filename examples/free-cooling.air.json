{
  "altitude_meters": 0.0,
  "outdoor": {
    "celsius": 5.0,
    "relative_humidity": 80.0,
    "liters_a_second": 500.0
  },
  "return_air": {
    "celsius": 22.0,
    "relative_humidity": 30.0,
    "liters_a_second": 2000.0
  },
  "steps": [
    {
      "box": {
        "liters_a_second": 2000.0,
        "outdoor_percent": 20.0,
        "target_celsius": 13.0
      }
    },
    {
      "cool": 13.0
    }
  ]
}
