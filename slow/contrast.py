#!/usr/bin/env python3
"""The full check of contrast, which measures as test/contrast.py does, in more pictures."""
import sys

sys.dont_write_bytecode = True
sys.path.insert(0, "test")
from contrast import check

check("shoot_each_layout")
