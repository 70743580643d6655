{
  "name": "shop",
  "min_length": 8,
  "max_length": 64,
  "banned": [
    {
      "words": [
        "password", "letmein", "iloveyou", "welcome", "admin", "dragon", "monkey", "sunshine",
        "princess", "football", "summer", "winter", "trustno1"
      ]
    }
  ],
  "look_alikes": ["a@4", "e3", "i1!", "l1|", "o0", "s$5", "t7+"]
}
