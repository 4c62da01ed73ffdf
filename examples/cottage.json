{
  "pens": [
    {"name": "red", "color": "#d62828"},
    {"name": "gold", "color": "#f4a21b"},
    {"name": "green", "color": "#2a9d5f"},
    {"name": "sky", "color": "#6cb4dd"},
    {"name": "black", "width": 0.5}
  ],
  "shapes": [
    {"outline": "black", "points": [[28, 10], [36, 10], [36, 24], [28, 24]]},
    {"pen": "red", "spacing": 1, "direction": [1, 2], "join": false, "outline": "black",
     "points": [[16, 32], [60, 32], [38, 50]]},
    {"pen": "gold", "spacing": 1.2, "direction": [1, 0], "join": false, "outline": "black",
     "points": [[20, 10], [56, 10], [56, 32], [20, 32]]},
    {"pen": "green", "spacing": 1, "direction": [2, 1], "outline": "green",
     "points": [[0, 0], [100, 0], [100, 26], [76, 30], [0, 18]]},
    {"points": [[54, 48], [82, 48], [84, 52], [80, 56], [74, 56], [70, 61], [63, 60], [60, 55], [54, 53]]},
    {"pen": "gold", "spacing": 0.6, "direction": [1, 0], "join": false, "outline": "red",
     "points": [[92.0, 58.0], [90.8, 62.5], [87.5, 65.8], [83.0, 67.0], [78.5, 65.8], [75.2, 62.5], [74.0, 58.0], [75.2, 53.5], [78.5, 50.2], [83.0, 49.0], [87.5, 50.2], [90.8, 53.5]]},
    {"pen": "sky", "spacing": 1.5, "direction": [4, 1], "join": false, "outline": "black",
     "points": [[0, 0], [100, 0], [100, 72], [0, 72]]}
  ]
}
