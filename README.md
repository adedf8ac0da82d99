# delivered

A Stet package that counts the bytes that a carrier's network really delivered.
