{
  "product": "lemonade",
  "settings": {
    "rinser": { "pressure_bar": 2.5 },
    "filler": { "volume_ml": 750, "chill_c": 6 },
    "capper": { "torque_nm": 1.8 },
    "labeler": { "height_mm": 65 }
  }
}
