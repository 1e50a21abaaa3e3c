{
  "roles": {"tank": 1, "damage": 2, "healer": 1},
  "friends": [
    {"name": "Ann", "refuses": ["healer"]},
    {"name": "Bo"},
    {"name": "Cy", "refuses": ["tank"]},
    {"name": "Di"},
    {"name": "Ed"},
    {"name": "Flo", "refuses": ["tank", "healer"]},
    {"name": "Gus"},
    {"name": "Hal"},
    {"name": "Ivy"}
  ],
  "together": [["Bo", "Di"]]
}
