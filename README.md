# readings
A 32-bit measurement for stream gauges. It packs a value, its decimal places and its quality marks into one word, so that warnings survive conversion, totals and daily averages.
