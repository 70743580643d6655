{
  "name": "office",
  "min_length": 10,
  "max_length": 64,
  "characters": {
    "min_letters": 2,
    "min_digits": 1,
    "min_kinds": 3,
    "forbidden": "<>",
    "ascii_only": true
  }
}
