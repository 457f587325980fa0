# pairing
A table of waiting deliveries that finds two orders one rider can carry together.
