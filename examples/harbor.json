{
  "pens": [
    {"name": "red", "color": "#d62828"},
    {"name": "gold", "color": "#f4a21b"},
    {"name": "navy", "color": "#1d3557"},
    {"name": "green", "color": "#2a9d5f"},
    {"name": "sky", "color": "#6cb4dd"}
  ],
  "shapes": [
    {"pen": "red", "spacing": 0.6, "direction": [1, 0],
     "points": [[48, 12], [84, 12], [91, 20], [43, 20]]},
    {"pen": "red", "spacing": 1, "direction": [1, 3],
     "points": [[67, 22], [88, 22], [67, 60]]},
    {"pen": "gold", "spacing": 0.7, "direction": [-1, 2],
     "points": [[47, 22], [65, 22], [65, 54]]},
    {"pen": "navy", "spacing": 1.2, "direction": [1, 0],
     "points": [[0, 0], [150, 0], [150, 32], [0, 32]]},
    {"pen": "green", "spacing": 0.9, "direction": [2, 1],
     "points": [[0, 32], [62, 32], [40, 47], [22, 56], [0, 48]]},
    {"pen": "green", "spacing": 0.9, "direction": [-2, 1],
     "points": [[92, 32], [150, 32], [150, 54], [128, 50]]},
    {"pen": "navy", "spacing": 1, "direction": [1, 1],
     "points": [[20, 32], [135, 32], [104, 68], [90, 58], [72, 80], [52, 60], [42, 66]]},
    {"pen": "gold", "spacing": 0.6, "direction": [1, 0],
     "points": [[132.0, 72.0], [130.9, 77.7], [127.6, 82.6], [122.7, 85.9], [117.0, 87.0], [111.3, 85.9], [106.4, 82.6], [103.1, 77.7], [102.0, 72.0], [103.1, 66.3], [106.4, 61.4], [111.3, 58.1], [117.0, 57.0], [122.7, 58.1], [127.6, 61.4], [130.9, 66.3]]},
    {"pen": "sky", "spacing": 2, "direction": [4, 1],
     "points": [[0, 32], [150, 32], [150, 100], [0, 100]]}
  ]
}
