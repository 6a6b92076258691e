# Tilting Seed Tray

A terminal puzzle. Tilting the tray slides every seed at once, and slotted dividers let small seeds through while holding large ones.
