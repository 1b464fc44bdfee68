expect Size.of(max_size) is not none and Size.of(max_size + 1) is none
