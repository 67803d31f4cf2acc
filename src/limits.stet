// The server's sizes and quotas, which README.md lists. The spec gives none, so they're meant to be
// generous for one government office.

pub const max_name_size = 64
pub const max_login_size = 1 << 10
pub const max_line_size = 256 << 10
pub const max_load_lines = 10_000
pub const max_load_size = 4 << 20

pub const max_computers = 20_000
pub const max_needs_per_computer = 250
pub const max_needs = 50_000
pub const max_groups = 20_000
pub const max_groups_per_computer = 20
pub const max_desks_per_counter = 200
pub const max_freezes = 1_000
pub const max_freezes_per_computer = 20

pub const max_weeks_per_plan = 520
pub const max_pins = 20_000
