# coverage
A Stet package that picks the transmitters for a warning: they reach every target region, and wake as few people outside it as possible.
