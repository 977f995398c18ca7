#!/usr/bin/env python3
"""With a family picked out too, the picture has the same pixels in motion as at rest."""
from support.ways import compare

compare("a_family", ["stir_forward", "flick_back", "play"])
