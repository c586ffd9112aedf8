{
  "workstations": [
    {"name": "ash", "memory": 900, "speed": 2},
    {"name": "elm", "memory": 500}
  ],
  "pieces": [
    {"name": "truss", "rows": 300, "row_memory": 4, "work": 600, "summary": 10,
     "inputs": ["tie", "strut"]},
    {"name": "tie", "rows": 50, "row_memory": 3, "work": 80, "summary": 40},
    {"name": "strut", "rows": 60, "row_memory": 3, "work": 120, "summary": 30}
  ]
}
