
202022323 2266 11 2 1657
