"""Schools for the scripts to open, in the form that the page saves."""


def guitarist_school(lengths, minutes=60, learned=None, has_program=False):
    """Ana is the whole group for the plaza, and there's a guitar solo of each length.

    She knows the first `learned` songs, or else all of them. A program has every song.
    """
    ids = range(1, len(lengths) + 1)
    ana, plaza = len(ids) + 1, len(ids) + 2
    songs = [{"id": n, "title": f"Song {n}.", "style": "son", "seconds": seconds, "keys": ["g"],
              "parts": ["guitar"], "trumpets_overlap_voice": False}
             for n, seconds in zip(ids, lengths)]
    guitarist = {"id": ana, "name": "Ana", "roles": ["guitar"],
                 "skills": [{"song": n, "part": "guitar", "key": "g"} for n in ids[:learned]]}
    invitation = {"id": plaza, "group_name": "Sol",
                  "booking": {"host": "Plaza", "day": "friday", "start": 0, "minutes": minutes},
                  "placements": [{"student": ana, "role": "guitar"}]}
    if has_program:
        invitation["program"] = {"entries": [{"song": n} for n in ids]}
    return {"students": [guitarist], "songs": songs, "invitations": [invitation],
            "next_id": plaza + 1}
