{
  "name": "bank",
  "min_length": 12,
  "max_length": 128,
  "min_band": "good",
  "bands": { "fair": 24, "good": 36, "strong": 48 },
  "costs": {
    "character": 3,
    "word": 10,
    "detail": 2,
    "date": 12,
    "year": 6,
    "repeat": 3,
    "sequence": 6,
    "keyboard_run": 4,
    "keyboard_key": 1
  },
  "banned": [
    { "words": ["password", "letmein", "welcome", "dragon", "money", "summer", "winter"] },
    { "words": ["acme", "vault"], "scope": "anywhere", "cost": 2 }
  ],
  "look_alikes": ["a@4", "e3€", "i1!", "l1|", "o0", "s$5"],
  "keyboard": [
    { "keys": "1234567890ß", "shifted": "!\"§$%&/()=?", "indent": 4 },
    { "keys": "qwertzuiopü", "indent": 6 },
    { "keys": "asdfghjklöä", "indent": 7 },
    { "keys": "<yxcvbnm,.-", "shifted": ">YXCVBNM;:_", "indent": 5 }
  ]
}
