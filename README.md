# tunnel

Tracks a wind tunnel campaign's valid measurements across shifts, and plans the next shift.
