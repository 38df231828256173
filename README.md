# Byte Plane Shrinker

`planes` shrinks numeric dumps, and restores them exactly.

    planes shrink readings.bin readings.bps
    planes restore readings.bps restored.bin
