accept 1 Bo
accept 2 Ann
decline 4 Cy
signup {"name": "Di", "region": "north", "grade": 2, "home": {"lat": 53.8, "lon": -1.5}, "available": [{"from": "2027-01-09 13:00", "to": "2027-01-09 17:00"}], "conflicts": []}
accept 3 Bo
accept 6 Di
accept 5 Ann
