in section 1, insert after (a) "Each keeper, as defined in [section 2(b)], shall be paid."
