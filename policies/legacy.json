{ "name": "legacy", "min_length": 6, "max_length": 10 }
