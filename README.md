# fallback
Learns which optional features break with each peer, keeps the most valuable set that works, and
tries the dropped features again later.
