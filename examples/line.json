{
  "product": "cola",
  "old_items": 30,
  "infeed_ms": 40,
  "machines": [
    {
      "name": "rinser",
      "cycle_ms": 40,
      "prepare_ms": 200,
      "conveyor": 4,
      "limits": { "pressure_bar": { "min": 1.5, "max": 4 } }
    },
    {
      "name": "filler",
      "cycle_ms": 50,
      "prepare_ms": 600,
      "conveyor": 6,
      "limits": { "volume_ml": { "min": 250, "max": 1000 }, "chill_c": { "min": 2, "max": 12 } },
      "rejects": [7, 29]
    },
    {
      "name": "capper",
      "cycle_ms": 60,
      "prepare_ms": 300,
      "conveyor": 6,
      "limits": { "torque_nm": { "min": 0.8, "max": 2.5 } },
      "rejects": [30, 32]
    },
    {
      "name": "labeler",
      "cycle_ms": 90,
      "prepare_ms": 400,
      "conveyor": 10,
      "limits": { "height_mm": { "min": 20, "max": 120 } },
      "rejects": [18]
    }
  ]
}
