"""The plans, and parts of plans, that the scripts share, as a link would carry them."""
LONG_DAY = {"first_hour": 5, "last_hour": 23}
DETOURS = ["riverside_clinic", "riverside_supermarket", "hillside_clinic", "hillside_school",
           "station_school", "station_supermarket"]

# No plan has wider tables, or gives the scheduler more to try.
PEAKIEST = {"services": [{"headway": 60, "rush_headway": 10, "rest": 15, "leaves_at": it} for it in (0, 2, 0)],
            "detours": DETOURS, "only_in": [[it, "rush"] for it in DETOURS],
            "morning_hours": 3, "afternoon_hours": 3, **LONG_DAY}
