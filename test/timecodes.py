"""Writes timecodes for the scripts that make edit lists."""


def timecode(frames):
    """The timecode that's this many frames after 00:00:00:00, at 25 fps."""
    seconds = frames // 25
    return f"{seconds // 3600:02}:{seconds // 60 % 60:02}:{seconds % 60:02}:{frames % 25:02}"
