# vblank

A tiny queue for an invented console. It merges tile and palette writes into cheap bursts, and fits them into the pause between frames.
