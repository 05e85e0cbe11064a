{
  "rest_minutes": 20,
  "travel_kmh": 40,
  "regions": ["north", "south"],
  "venues": [
    {"name": "Mill Park", "location": {"lat": 53.85, "lon": -1.55}},
    {"name": "Canal Road", "location": {"lat": 53.70, "lon": -1.50}}
  ],
  "clubs": [
    {"name": "Rovers", "teams": ["Rovers U12", "Rovers Men"]},
    {"name": "Albion", "teams": ["Albion U12", "Albion Men", "Albion Women"]},
    {"name": "Town", "teams": ["Town U12", "Town Women"]},
    {"name": "Celtic", "teams": ["Celtic U12"]}
  ],
  "matches": [
    {"name": "Y1", "start": "2027-01-09 09:00", "end": "2027-01-09 10:00", "venue": "Mill Park",
     "home": "Town U12", "away": "Celtic U12", "referee_grade": 1},
    {"name": "Y2", "start": "2027-01-09 09:30", "end": "2027-01-09 10:30", "venue": "Canal Road",
     "home": "Rovers U12", "away": "Albion U12", "referee_grade": 1},
    {"name": "A1", "start": "2027-01-09 14:00", "end": "2027-01-09 15:45", "venue": "Canal Road",
     "home": "Albion Women", "away": "Town Women", "referee_grade": 3, "assistant_grades": [1, 1]},
    {"name": "A2", "start": "2027-01-10 11:00", "end": "2027-01-10 12:45", "venue": "Mill Park",
     "home": "Rovers Men", "away": "Albion Men", "referee_grade": 4, "assistant_grades": [2]}
  ],
  "officials": [
    {"name": "Ann", "region": "north", "grade": 3, "home": {"lat": 53.86, "lon": -1.56},
     "available": [{"from": "2027-01-09 08:00", "to": "2027-01-10 18:00"}], "conflicts": []},
    {"name": "Bo", "region": "south", "grade": 4, "home": {"lat": 53.69, "lon": -1.49},
     "available": [{"from": "2027-01-09 08:00", "to": "2027-01-10 18:00"}], "conflicts": ["Rovers"]},
    {"name": "Cy", "region": "south", "grade": 1, "home": {"lat": 53.72, "lon": -1.52},
     "available": [{"from": "2027-01-09 12:00", "to": "2027-01-09 18:00"}], "conflicts": []}
  ]
}
