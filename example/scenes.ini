[Bedtime]
saved = 2026-11-02 21:30
bulb = 192.168.1.20  warm 20%
bulb = 192.168.1.21  off
bulb = 192.168.1.22  warm 5%   # night light

[Cooking]
saved = 2026-11-06
bulb = 192.168.1.21  cool 100%
