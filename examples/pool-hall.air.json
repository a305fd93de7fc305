{
  "altitude_meters": 0.0,
  "outdoor": {
    "celsius": -15.0,
    "relative_humidity": 90.0,
    "liters_a_second": 1500.0
  },
  "return_air": {
    "celsius": 28.0,
    "relative_humidity": 60.0,
    "liters_a_second": 1500.0
  },
  "steps": [
    {
      "mix": 100.0
    },
    {
      "heat": 32.0
    }
  ]
}
