max_width = 100
use_small_heuristics = "Max"
