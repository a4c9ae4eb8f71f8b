// The numbers that FIT's profile gives to the kinds of message used here. FIT calls a sample a
// "record".

pub const file_id: u16 = 0
pub const sport: u16 = 12
pub const sample: u16 = 20
pub const event: u16 = 21
