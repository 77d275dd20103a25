// The keys that go to a sheet, or to one of the example's cells, when a table has just been opened.

pub const chambers = "\t"
pub const travel = "\t\t"
pub const handling = "\t\t\t"

pub const start_row = "k"
pub const move_1_from = ""
pub const move_1_to = "l"
pub const move_1_pick_at = "ll"
pub const move_1_etch = "llllll"

pub const etch_name = "\t"
pub const etch_step = "\tl"
pub const etch_process = "\tll"
pub const etch_max_wait = "\tlll"
pub const etch_waited = "\tllll"
pub const rinse_name = "\tj"
pub const rinse_step = "\tjl"
pub const rinse_process = "\tjll"
pub const rinse_max_wait = "\tjlll"
pub const dry_name = "\tjj"
pub const dry_max_wait = "\tjjlll"

pub const in_to_in = "\t\th"
pub const in_to_etch = "\t\t"
pub const in_to_rinse = "\t\tl"
pub const etch_to_rinse = "\t\tjl"
pub const etch_to_dry = "\t\tjll"

pub const pick_time = "\t\t\t"
pub const place_time = "\t\t\tl"
