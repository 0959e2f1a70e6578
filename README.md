# The Banana Cableway

A shunting puzzle that never stops, played over TCP with a line-by-line client.
