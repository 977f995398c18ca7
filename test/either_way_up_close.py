#!/usr/bin/env python3
"""Up close too, the picture and the braid have the same pixels in motion as at rest."""
from support.ways import compare

compare("up_close", ["stir_back", "flick_forward", "wind_back"])
