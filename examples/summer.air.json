{
  "altitude_meters": 0.0,
  "outdoor": {
    "celsius": 32.0,
    "relative_humidity": 55.0,
    "liters_a_second": 500.0
  },
  "return_air": {
    "celsius": 24.0,
    "relative_humidity": 50.0,
    "liters_a_second": 1500.0
  },
  "steps": [
    {
      "mix": 100.0
    },
    {
      "cool": 12.0
    },
    {
      "heat": 17.0
    }
  ]
}
