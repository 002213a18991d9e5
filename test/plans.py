"""The parts of plans that the scripts share."""

# These are as many age groups as a table can have.
TWENTY_GROUPS = [f"{age}-{age + 4}" for age in range(0, 95, 5)] + ["95+"]


def clinic_plan(activities, counted, groups, spare_room=25):
    """One block of these activities, and a table for Female and Male of those whose ids are `counted`."""
    table = {"id": 0, "office": 0, "name": "Cases", "activities": counted, "columns": "female_male"}
    return {
        "spare_room": spare_room,
        "offices": [{"id": 0, "name": "Clinic"}],
        "blocks": [{"id": 0, "name": "Home visits"}],
        "activities": [{"block": 0, **it} for it in activities],
        "tables": [{**table, "groups": {"typed": ", ".join(groups)}}],
    }
