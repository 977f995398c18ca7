"""The families' colors, as they should come out on the screen."""
PIGMENTS = {
    "cloudberry": (229, 154, 18),
    "lingon": (204, 47, 74),
    "heather": (129, 80, 180),
    "tarn": (29, 111, 194),
    "juniper": (20, 144, 111),
}

# paper.svg lays a grain of white over the page, which is at most this opaque.
GRAIN = 0.28


def is_tinted(color, family, paint):
    """Whether a color is white mixed with this much of a pigment, less what the grain may hide."""
    depths = [255 - channel for channel in PIGMENTS[family]]
    shown = sum(255 - channel for channel in color) / sum(depths)
    is_pure = all(abs(255 - depth * shown - channel) <= 2 for depth, channel in zip(depths, color))
    return is_pure and paint * (1 - GRAIN) - 0.01 <= shown <= paint + 0.01
