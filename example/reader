fetch section 1
