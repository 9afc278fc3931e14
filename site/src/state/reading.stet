// Whether the player is reading the handbook.

pub var is_handbook_open = false

pub fn open_handbook() { @is_handbook_open = true }
pub fn close_handbook() { @is_handbook_open = false }
