// The co-op's numbers. Standings are replayed from history, so changing one rewrites the past too.

// Each member owes one shift in each cycle.
pub const cycle_days = 28

// How long there is to make up a shift, once its cycle has ended.
pub const grace_days = 14

// How far ahead a shift can be booked, which limits how long one booking puts off a suspension.
pub const booking_days = 56

// How long before a shift the app books the places that are held on it for regulars.
pub const notice_days = 14
