{
  "Rules": {
    "MinHeight": 150,
    "MaxWallThickness": 40,
    "Bedroom": {
      "MinArea": 70000,
      "Height": {"Height": 220, "MinPercent": 50},
      "Window": {"MinPercent": 10, "MustOpen": true},
      "Access": {"NeverThrough": ["bedroom", "bathroom", "storage", "balcony"]}
    }
  },
  "Home": {
    "Rooms": [
      {
        "Name": "Lounge", "Use": "living", "HasEntrance": true, "CeilingHeight": 260,
        "Outline": [{"X": 0, "Y": 0}, {"X": 800, "Y": 0}, {"X": 800, "Y": 400}, {"X": 0, "Y": 400}],
        "Slopes": [
          {"Spots": [{"X": 0, "Y": 0, "Height": 50}, {"X": 0, "Y": 100, "Height": 50}, {"X": 200, "Y": 0, "Height": 250}]},
          {"Spots": [{"X": 800, "Y": 0, "Height": 50}, {"X": 800, "Y": 100, "Height": 50}, {"X": 600, "Y": 0, "Height": 250}]}
        ]
      },
      {
        "Name": "West room", "Use": "bedroom", "CeilingHeight": 260,
        "Outline": [{"X": 0, "Y": 410}, {"X": 450, "Y": 410}, {"X": 450, "Y": 710}, {"X": 0, "Y": 710}],
        "Slopes": [
          {"Spots": [{"X": 0, "Y": 0, "Height": 50}, {"X": 0, "Y": 100, "Height": 50}, {"X": 200, "Y": 0, "Height": 250}]}
        ],
        "Windows": [{"Width": 100, "Height": 120, "Opens": true}]
      },
      {
        "Name": "East room", "Use": "bedroom", "CeilingHeight": 260,
        "Outline": [{"X": 490, "Y": 410}, {"X": 800, "Y": 410}, {"X": 800, "Y": 710}, {"X": 490, "Y": 710}],
        "Slopes": [
          {"Spots": [{"X": 800, "Y": 0, "Height": 50}, {"X": 800, "Y": 100, "Height": 50}, {"X": 600, "Y": 0, "Height": 250}]}
        ],
        "Windows": [{"Width": 55, "Height": 78, "Opens": true}]
      },
      {
        "Name": "Closet", "Use": "storage", "CeilingHeight": 260,
        "Outline": [{"X": 250, "Y": 720}, {"X": 450, "Y": 720}, {"X": 450, "Y": 820}, {"X": 250, "Y": 820}]
      },
      {
        "Name": "Balcony", "Use": "balcony",
        "Outline": [{"X": 250, "Y": -180}, {"X": 550, "Y": -180}, {"X": 550, "Y": -30}, {"X": 250, "Y": -30}]
      }
    ],
    "Openings": [
      {
        "Name": "Stairs",
        "Outline": [{"X": 300, "Y": 100}, {"X": 390, "Y": 100}, {"X": 390, "Y": 350}, {"X": 300, "Y": 350}]
      }
    ],
    "Doors": [
      {"From": "Lounge", "To": "West room"},
      {"From": "Lounge", "To": "East room"},
      {"From": "Lounge", "To": "Balcony"},
      {"From": "West room", "To": "Closet"}
    ]
  }
}
