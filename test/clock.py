"""Converts between the depot's clock and minutes since 17:00, when every night here starts."""
START = 17 * 60


def clock(minute):
    return "%02d:%02d" % divmod((START + minute) % 1440, 60)


def minute_of(text):
    return (int(text[:2]) * 60 + int(text[3:]) - START) % 1440
