// How much one member may add. No keeper can delete another's rows, and the record book and the
// maps read them all, so a flood would spoil those for good. No real breeder comes near these.

pub const broods_a_day = 200
pub const entries_in_a_tank = 500
