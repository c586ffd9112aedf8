{
  "workstations": [
    {"name": "ash", "memory": 1200, "speed": 10},
    {"name": "birch", "memory": 900, "speed": 10},
    {"name": "cedar", "memory": 800, "speed": 8},
    {"name": "elm", "memory": 600, "speed": 8}
  ],
  "pieces": [
    {"name": "frame", "rows": 400, "row_memory": 7, "work": 3600, "summary": 20, "inputs": ["left", "right"]},

    {"name": "left", "rows": 280, "row_memory": 6, "work": 1800, "summary": 150, "inputs": ["left-leg", "left-beam"]},
    {"name": "left-leg", "rows": 90, "row_memory": 4, "work": 500, "summary": 90, "inputs": ["left-foot", "left-post"]},
    {"name": "left-foot", "rows": 60, "row_memory": 3, "work": 300, "summary": 40},
    {"name": "left-post", "rows": 70, "row_memory": 3, "work": 400, "summary": 50},
    {"name": "left-beam", "rows": 80, "row_memory": 4, "work": 400, "summary": 80, "inputs": ["left-haunch", "left-rafter"]},
    {"name": "left-haunch", "rows": 50, "row_memory": 3, "work": 240, "summary": 30},
    {"name": "left-rafter", "rows": 60, "row_memory": 3, "work": 320, "summary": 40},

    {"name": "right", "rows": 300, "row_memory": 6, "work": 2000, "summary": 160, "inputs": ["right-leg", "right-beam"]},
    {"name": "right-leg", "rows": 90, "row_memory": 4, "work": 500, "summary": 90, "inputs": ["right-foot", "right-post"]},
    {"name": "right-foot", "rows": 60, "row_memory": 3, "work": 300, "summary": 40},
    {"name": "right-post", "rows": 70, "row_memory": 3, "work": 400, "summary": 50},
    {"name": "right-beam", "rows": 80, "row_memory": 4, "work": 400, "summary": 80, "inputs": ["right-haunch", "right-rafter"]},
    {"name": "right-haunch", "rows": 50, "row_memory": 3, "work": 240, "summary": 30},
    {"name": "right-rafter", "rows": 60, "row_memory": 3, "work": 320, "summary": 40}
  ]
}
