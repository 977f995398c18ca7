#!/usr/bin/env python3
"""In the midst of a stir, a flick, Play or Wind back, the picture has the pixels it has at rest."""
from support.ways import compare

compare("a_calf", ["stir_forward", "stir_back", "flick_forward", "flick_back", "play", "wind_back"])
